import random
import test_tabs { BrowserTab, becomes_true, css, open_tab, wait }
import ../helpers { SilentSpeaker, afloat, meters_left, open_kept_run, pressed }
import ../sound/speaker { Speaker }

with test_tabs, Speaker = SilentSpeaker {}

// Lets the canoe settle at its pace, and then gives the meters that it covers in two seconds.
fn ground_covered(tab: BrowserTab) -> Int {
  wait(1500ms)
  before = meters_left(tab)
  wait(2s)
  before - meters_left(tab)
}

test "the header counts down the distance and the pots" {
  tab = afloat()
  expect tab.texts(css(".progress p")) == ["240 m to go · 5 pots · 0:00"]
  wait(13500ms)
  expect tab.texts(css(".progress p")) == ["190 m to go · 4 pots · 0:13"]
  expect tab.is_visible("Crunch. You hit a rock.")
}

type Stroke = arrow | letter | click | enter | repeating_arrow

fn stroke(tab: BrowserTab, way: Stroke, button: Str, letter: Str) {
  arrow = button.lower_ascii()
  match way {
    :arrow => tab.press(arrow)
    :letter => tab.press(letter)
    :click => tab.click(button)
    :enter => tab.press_in(button, "enter")
    :repeating_arrow => {
      tab.key_down(arrow)
      tab.key_repeat(arrow)
    }
  }
}

test "one stroke to the right finds the first gap, however it's made" {
  tab = afloat()
  stroke(tab, each(Stroke.all), "Right", "d")
  wait(15s)
  expect tab.count(css(".scene .pot")) == 5
}

test "a stroke into the bank goes nowhere" {
  tab = afloat()
  for _ in 0..2 { tab.press("left") }
  expect not tab.is_visible("There are only reeds that way.")
  tab.press("left")
  expect tab.is_visible("There are only reeds that way.")
}

test "each way of going left is one stroke to the left" {
  tab = afloat()
  stroke(tab, each(Stroke.letter, :click, :enter), "Left", "a")
  tab.press("left")
  expect not tab.is_visible("There are only reeds that way.")
  tab.press("left")
  expect tab.is_visible("There are only reeds that way.")
}

test "a stroke counts with Shift down" {
  tab = afloat()
  tab.key_down("shift")
  for _ in 0..3 { tab.press("left") }
  expect tab.is_visible("There are only reeds that way.")
}

test "a letter or the pointer holds a pace until it's let go" {
  tab = afloat()
  for (key, button) in [("w", "Hurry"), ("s", "Wait")] {
    tab.key_down(key)
    expect pressed(tab) == [button]
    tab.key_up(key)
    expect pressed(tab) == []
    tab.hover(button)
    tab.pointer_down()
    expect pressed(tab) == [button]
    tab.pointer_up()
    expect pressed(tab) == []
  }
}

test "hurrying and waiting last while they're held, and the later one wins" {
  tab = afloat()
  tab.key_down("up")
  expect ground_covered(tab) == 13
  tab.key_down("down")
  expect ground_covered(tab) <= 1
  tab.key_up("down")
  tab.key_up("up")
  expect ground_covered(tab) == 8
}

// Lets time pass while a key repeats, and checks that only that button is lit throughout.
fn repeat_for(tab: BrowserTab, key: Str, tenths: Int, lit: Text) {
  for _ in 0..tenths {
    tab.key_repeat(key)
    expect pressed(tab) == [lit]
    wait(100ms)
  }
}

test "a repeating key gives way to a later hold of the other button, until that's let go" {
  set_time_limit(120s)
  (key, own, other, meters) = each(("up", "Hurry", "Wait", 6), ("down", "Wait", "Hurry", 29))
  tab = afloat()
  tab.key_down(key)
  repeat_for(tab, key, 15, own)
  tab.hover(other)
  tab.pointer_down()
  before = meters_left(tab)
  repeat_for(tab, key, 50, other)
  expect before - meters_left(tab) == meters
  tab.pointer_up()
  repeat_for(tab, key, 2, own)
}

test "a key that's pressed after Wait is held takes over, until it's let go" {
  tab = afloat()
  tab.hover("Wait")
  tab.pointer_down()
  tab.key_down("up")
  repeat_for(tab, "up", 15, "Hurry")
  expect ground_covered(tab) == 13
  tab.key_up("up")
  expect pressed(tab) == ["Wait"] and ground_covered(tab) <= 1
}

type Hold = key(Text) | space | mouse | finger

fn hold(tab: BrowserTab, way: Hold, button: Str) {
  match way {
    :key(key) => tab.key_down(key)
    :space => {
      tab.focus(button)
      tab.key_down("space")
    }
    :mouse => {
      tab.hover(button)
      tab.pointer_down()
    }
    :finger => tab.finger_down(button, 30.0, 30.0)
  }
}

fn let_go(tab: BrowserTab, way: Hold) {
  match way {
    :key(key) => tab.key_up(key)
    :space => tab.key_up("space")
    :mouse => tab.pointer_up()
    :finger => tab.finger_up()
  }
}

// A key that goes down in the pause is first heard of by its repeat.
test "no key's repeat outranks a later hold, of any kind, even if the key went down in the pause" {
  set_time_limit(120s)
  (key, own, other, other_key) = each(
    ("up", "Hurry", "Wait", "s"),
    ("s", "Wait", "Hurry", "up"),
    ("space", "Hurry", "Wait", "down"),
  )
  way = each(Hold.key(other_key), :mouse, :finger)
  tab = afloat()
  tab.focus(own)
  is_paused = key != "space" and each(false, true)
  if is_paused { tab.press("p") }
  tab.key_down(key)
  if is_paused { tab.click("Paddle on") }
  hold(tab, way, other)
  repeat_for(tab, key, 2, other)
  let_go(tab, way)
  expect pressed(tab) == [own]
  tab.key_up(key)
  expect pressed(tab) == []
}

test "Enter switches a pace on, the other off, and the same one off again" {
  tab = afloat()
  tab.press_in("Hurry", "enter")
  expect pressed(tab) == ["Hurry"] and ground_covered(tab) == 13
  tab.press_in("Wait", "enter")
  expect pressed(tab) == ["Wait"] and ground_covered(tab) <= 1
  tab.press_in("Wait", "enter")
  expect pressed(tab) == [] and ground_covered(tab) == 8
}

test "a hold or a pause switches a pace off" {
  tab = afloat()
  tab.press_in("Hurry", "enter")
  for key in each("down", "up", "p", "p p").split(' ') { tab.press(key) }
  expect pressed(tab) == []
}

test "letting go of Wait switches nothing on, however it was held and for however long" {
  tab = afloat()
  tab.press_in("Hurry", "enter")
  way = each(Hold.space, :mouse, :finger)
  hold(tab, way, "Wait")
  wait(each(0s, 2s))
  expect pressed(tab) == ["Wait"]
  let_go(tab, way)
  expect pressed(tab) == []
  tab.press_in("Wait", "enter")
  expect pressed(tab) == ["Wait"]
}

test "a pace that's switched on doesn't outlast the landing" {
  set_time_limit(120s)
  tab = afloat()
  tab.set_frame_rate(4)
  tab.press_in("Hurry", "enter")
  wait(50s)
  tab.click("On to Crocodile Bend")
  tab.click("Push off")
  expect pressed(tab) == [] and ground_covered(tab) == 8
}

test "an Enter that's held down switches once, and not at all if it began in the pause" {
  tab = afloat()
  tab.focus("Hurry")
  tab.key_down("enter")
  tab.key_repeat("enter")
  tab.key_up("enter")
  expect pressed(tab) == ["Hurry"]
  tab.press("p")
  tab.key_down("enter")
  tab.key_repeat("enter")
  expect tab.is_focused("Hurry") and pressed(tab) == []
}

type Step = hold_or_let_go | let_go | click | pause

// The steps that a random mix draws from. A pause is the rarest, since it ends every hold.
const steps: List<Step> = [
  :hold_or_let_go, :hold_or_let_go, :hold_or_let_go, :let_go, :let_go, :let_go, :click, :click,
  :click, :pause,
]

// `down` has what's physically down, and `holds` those of them that count, with their buttons.
test "in any mix of keys, the mouse, clicks and pauses, what's pressed is what was asked for" {
  set_time_limit(180s)
  tab = afloat()
  tab.set_frame_rate(4)
  var rng = random.new(0)
  var down = List<Hold>(), holds = List<(Hold, Text)>(), switched: Text? = none
  for _ in 0..200 {
    button: Text = if rng.chance(0.5) { "Wait" } else { "Hurry" }
    control = [Hold.space, :mouse, :key(if button == "Wait" { "s" } else { "up" })][rng.below(3)]
    step = steps[rng.below(steps.size)]
    if step is :hold_or_let_go | :let_go and down.has(control) {
      let_go(tab, control)
      down.retain(it => it != control)
      holds.retain(it => it.0 != control)

      // A bare click that came at once would be taken for this one's.
      if rng.chance(0.5) { wait(600ms) } else { tab.press_in("Captions", "enter") }
    } else if step == :hold_or_let_go {
      if control is :key(_) { tab.focus(button) }
      hold(tab, control, button)
      down.push(control)
      holds.push((control, button))
      switched = none
    } else if step == :click {
      if rng.chance(0.5) { tab.press_in(button, "enter") } else { tab.fire_event(button, "click") }
      switched = if switched == button { none } else { button }
    } else if step == :pause {
      for _ in 0..2 { tab.press("p") }
      holds = []
      switched = none
    }

    expect pressed(tab).join("") == (switched else holds.last()?.1 else "")
  }
}

test "a pause stops the river, and forgets a key that was held" {
  tab = afloat()
  tab.key_down("up")
  tab.press("p")
  expect ground_covered(tab) == 0
  tab.click("Paddle on")
  expect ground_covered(tab) == 8
}

test "P pauses and resumes, and holding it down counts once" {
  tab = afloat()
  for is_paused in [true, false] {
    tab.key_down("p")
    for _ in 0..3 {
      expect tab.is_visible("The river waits") == is_paused
      tab.key_repeat("p")
    }

    tab.key_up("p")
    expect ground_covered(tab) == if is_paused { 0 } else { 8 }
  }
}

type Pausing = key | button | leaving_the_tab
type Resuming = key | shifted_key_on_a_button | key_after_a_stray_click | escape | button

test "any way of resuming undoes any way of pausing, wherever the focus is" {
  set_time_limit(120s)
  tab = afloat()
  tab.focus(each("Left", "Hurry"))
  match each(Pausing.all) {
    :key => tab.press("p")
    :button => tab.click("Pause")
    :leaving_the_tab => {
      tab.hide()
      tab.show()
    }
  }

  // None of the other keys works meanwhile.
  for key in ["a", "a", "a", "c", "w"] { tab.press(key) }
  expect tab.is_visible("The river waits")
  match each(Resuming.all) {
    :key => tab.press("p")
    :shifted_key_on_a_button => tab.press_in("Back to the jetty", "shift+p")
    :key_after_a_stray_click => {
      tab.click(css("dialog h2"))
      tab.press("p")
    }
    :escape => tab.press("escape")
    :button => tab.click("Paddle on")
  }

  wait(2s)
  expect tab.count(css("dialog, .captions, .notice span")) == 0 and meters_left(tab) == 234
}

test "leaving the tab pauses the river" {
  tab = afloat()
  tab.hide()
  tab.show()
  expect tab.is_visible("The river waits")
}

test "one finger can steer while another hurries, and an interrupted touch lets go" {
  tab = afloat()
  tab.finger_down("Hurry", 30.0, 30.0)
  for _ in 0..3 {
    expect not tab.is_visible("There are only reeds that way.")
    tab.finger_down("Left", 30.0, 30.0, finger: 2)
    tab.finger_up(finger: 2)
  }

  expect tab.is_visible("There are only reeds that way.")
  expect tab.attribute("Hurry", "aria-pressed") == "true"
  tab.cancel_touch()
  expect tab.attribute("Hurry", "aria-pressed") == "false"
}

test "the phrases stay in view as a reminder" {
  tab = afloat()
  expect tab.texts(css(".reminder li")) == ["rock", "left", "right", "clear"]
  expect tab.name_of(css(".reminder li:nth-child(2) .beats")) == "low low"
}

test "a caption leaves the buttons on the screen of a phone that's held sideways" {
  tab = afloat()
  tab.resize(568, 320)
  tab.press("c")
  wait(3s)
  for _ in 0..3 { tab.press("left") }
  expect tab.texts(css(".words b")) == ["clear"] and tab.count(css(".notice span")) == 1
  left = tab.bounding_box("Left")
  expect left.y + left.height <= 320.0
}

// These are phones both ways up, with and without the browser's own bars, and then larger screens.
const screen_sizes = [
  (320, 460), (320, 568), (360, 640), (390, 664), (568, 280), (568, 320), (667, 331), (667, 375),
  (740, 280), (844, 340), (932, 430), (640, 481), (768, 1024), (1200, 481), (1280, 720),
]

test "on any screen, the buttons stay put, and all that a trip shows fits without overlapping" {
  set_time_limit(120s)
  tab = if each(true, false) { open_tab("/?leg=dusk&river=3") } else { open_kept_run([5], 5) }
  tab.set_frame_rate(4)
  tab.click("Push off")
  buttons_at_first = screen_sizes.map(((width, height)) => {
    tab.resize(width, height)
    tab.bounding_boxes(css(".control"))
  })

  // It's at its most crowded with every phrase in the reminder, a caption and the longest notice.
  tab.press("c")
  expect becomes_true(
    40s,
    () => tab.is_visible("You barge into the hippo, and she barges back.")
      and tab.texts(css(".words b")) == ["hippo", "wait"],
  )
  for n, (width, height) in screen_sizes {
    tab.resize(width, height)
    expect tab.bounding_boxes(css(".control")) == buttons_at_first[n]
    parts = tab.bounding_boxes(
      css(".progress, .paddling button, .reminder li, .words > span, .notice span")
    )
    for i, part in parts {
      expect 0.0 <= part.x <= F64(width) - part.width and 0.0 <= part.y <= F64(height) - part.height
      expect not parts[..i].any(other => other.overlaps(part))
    }
  }
}
