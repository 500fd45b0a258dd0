import random
import test_tabs { BrowserTab, becomes_true, css, open_tab, wait }
import ../helpers { SilentSpeaker, afloat, meters_left, open_kept_run }
import ../sound/speaker { Speaker }

with test_tabs, Speaker = SilentSpeaker {}

// Lets the canoe settle at its pace, and then gives the meters that it covers in two seconds.
fn ground_covered(tab: BrowserTab) -> Int {
  wait(1500ms)
  before = meters_left(tab)
  wait(2s)
  before - meters_left(tab)
}

fn pressed(tab: BrowserTab) -> List<Text> { tab.texts(css(".control[aria-pressed=true]")) }

test "the header counts down the distance and the pots" {
  tab = afloat()
  expect tab.texts(css(".progress p")) == ["240 m to go · 5 pots · 0:00"]
  wait(13500ms)
  expect tab.texts(css(".progress p")) == ["190 m to go · 4 pots · 0:13"]
  expect tab.is_visible("Crunch. You hit a rock.")
}

test "one stroke to the right finds the first gap, however it's made" {
  tab = afloat()
  match each(0..5) {
    0 => tab.press("right")
    1 => tab.press("d")
    2 => tab.click("Right")
    3 => tab.press_in("Right", "enter")
    else => {
      tab.key_down("right")
      tab.key_repeat("right")
    }
  }

  wait(15s)
  expect tab.count(css(".scene .pot")) == 5
}

test "a stroke into the bank goes nowhere" {
  tab = afloat()
  for _ in 0..2 { tab.press("left") }
  expect not tab.is_visible("There are only reeds that way.")
  tab.press("left")
  expect tab.is_visible("There are only reeds that way.")
}

test "each way of going left is one stroke to the left" {
  tab = afloat()
  match each(0..3) {
    0 => tab.press("a")
    1 => tab.click("Left")
    else => tab.press_in("Left", "enter")
  }

  tab.press("left")
  expect not tab.is_visible("There are only reeds that way.")
  tab.press("left")
  expect tab.is_visible("There are only reeds that way.")
}

test "a stroke counts with Shift down" {
  tab = afloat()
  tab.key_down("shift")
  for _ in 0..3 { tab.press("left") }
  expect tab.is_visible("There are only reeds that way.")
}

test "a letter or the pointer holds a pace until it's let go" {
  tab = afloat()
  for (key, button) in [("w", "Hurry"), ("s", "Wait")] {
    tab.key_down(key)
    expect pressed(tab) == [button]
    tab.key_up(key)
    expect pressed(tab) == []
    tab.hover(button)
    tab.pointer_down()
    expect pressed(tab) == [button]
    tab.pointer_up()
    expect pressed(tab) == []
  }
}

test "hurrying and waiting last while they're held, and the later one wins" {
  tab = afloat()
  tab.key_down("up")
  expect ground_covered(tab) == 13
  tab.key_down("down")
  expect ground_covered(tab) <= 1
  tab.key_up("down")
  tab.key_up("up")
  expect ground_covered(tab) == 8
}

// Lets time pass while a key repeats, and checks that only that button is lit throughout.
fn repeat_for(tab: BrowserTab, key: Str, tenths: Int, lit: Text) {
  for _ in 0..tenths {
    tab.key_repeat(key)
    expect pressed(tab) == [lit]
    wait(100ms)
  }
}

test "a repeating key gives way to a later hold of the other button, until that's let go" {
  set_time_limit(120s)
  (key, own, other, meters) = each(("up", "Hurry", "Wait", 6), ("down", "Wait", "Hurry", 29))
  tab = afloat()
  tab.key_down(key)
  repeat_for(tab, key, 15, own)
  tab.hover(other)
  tab.pointer_down()
  before = meters_left(tab)
  repeat_for(tab, key, 50, other)
  expect before - meters_left(tab) == meters
  tab.pointer_up()
  repeat_for(tab, key, 2, own)
}

test "a key that's pressed after Wait is held takes over, until it's let go" {
  tab = afloat()
  tab.hover("Wait")
  tab.pointer_down()
  tab.key_down("up")
  repeat_for(tab, "up", 15, "Hurry")
  expect ground_covered(tab) == 13
  tab.key_up("up")
  expect pressed(tab) == ["Wait"] and ground_covered(tab) <= 1
}

// A key that goes down in the pause is first heard of by its repeat.
test "no key's repeat outranks a later hold, of any kind, even if the key went down in the pause" {
  set_time_limit(120s)
  (key, own, other, other_key) = each(
    ("up", "Hurry", "Wait", "s"),
    ("s", "Wait", "Hurry", "up"),
    ("space", "Hurry", "Wait", "down"),
  )
  way = each("key", "mouse", "finger")
  tab = afloat()
  tab.focus(own)
  is_paused = key != "space" and each(false, true)
  if is_paused { tab.press("p") }
  tab.key_down(key)
  if is_paused { tab.click("Paddle on") }
  match way {
    "key" => tab.key_down(other_key)
    "mouse" => {
      tab.hover(other)
      tab.pointer_down()
    }
    else => tab.finger_down(other, 30.0, 30.0)
  }

  repeat_for(tab, key, 2, other)
  match way {
    "key" => tab.key_up(other_key)
    "mouse" => tab.pointer_up()
    else => tab.finger_up()
  }

  expect pressed(tab) == [own]
  tab.key_up(key)
  expect pressed(tab) == []
}

test "Enter switches a pace on, the other off, and the same one off again" {
  tab = afloat()
  tab.press_in("Hurry", "enter")
  expect pressed(tab) == ["Hurry"] and ground_covered(tab) == 13
  tab.press_in("Wait", "enter")
  expect pressed(tab) == ["Wait"] and ground_covered(tab) <= 1
  tab.press_in("Wait", "enter")
  expect pressed(tab) == [] and ground_covered(tab) == 8
}

test "a hold or a pause switches a pace off" {
  tab = afloat()
  tab.press_in("Hurry", "enter")
  for key in each("down", "up", "p", "p p").split(' ') { tab.press(key) }
  expect pressed(tab) == []
}

test "letting go of Wait switches nothing on, however it was held and for however long" {
  tab = afloat()
  tab.press_in("Hurry", "enter")
  way = each(0..3)
  match way {
    0 => {
      tab.focus("Wait")
      tab.key_down("space")
    }
    1 => {
      tab.hover("Wait")
      tab.pointer_down()
    }
    else => tab.finger_down("Wait", 30.0, 30.0)
  }

  wait(each(0s, 2s))
  expect pressed(tab) == ["Wait"]
  match way {
    0 => tab.key_up("space")
    1 => tab.pointer_up()
    else => tab.finger_up()
  }

  expect pressed(tab) == []
  tab.press_in("Wait", "enter")
  expect pressed(tab) == ["Wait"]
}

test "a pace that's switched on doesn't outlast the landing" {
  set_time_limit(120s)
  tab = afloat()
  tab.set_frame_rate(4)
  tab.press_in("Hurry", "enter")
  wait(50s)
  tab.click("On to Crocodile Bend")
  tab.click("Push off")
  expect pressed(tab) == [] and ground_covered(tab) == 8
}

test "an Enter that's held down switches once, and not at all if it began in the pause" {
  tab = afloat()
  tab.focus("Hurry")
  tab.key_down("enter")
  tab.key_repeat("enter")
  tab.key_up("enter")
  expect pressed(tab) == ["Hurry"]
  tab.press("p")
  tab.key_down("enter")
  tab.key_repeat("enter")
  expect tab.is_focused("Hurry") and pressed(tab) == []
}

// `down` has what's physically down, and `holds` those of them that count, with their buttons.
test "in any mix of keys, the mouse, clicks and pauses, what's pressed is what was asked for" {
  set_time_limit(180s)
  tab = afloat()
  tab.set_frame_rate(4)
  var rng = random.new(0)
  var down = List<Text>(), holds = List<(Text, Text)>(), switched: Text? = none
  for _ in 0..200 {
    button: Text = if rng.chance(0.5) { "Wait" } else { "Hurry" }
    control: Text = ["space", "mouse", if button == "Wait" { "s" } else { "up" }][rng.below(3)]
    step = rng.below(10)
    if step < 6 and down.has(control) {
      if control == "mouse" { tab.pointer_up() } else { tab.key_up(control) }
      down.retain(it => it != control)
      holds.retain(it => it.0 != control)

      // A bare click that came at once would be taken for this one's.
      if rng.chance(0.5) { wait(600ms) } else { tab.press_in("Captions", "enter") }
    } else if step < 3 {
      if control == "mouse" { tab.hover(button) } else { tab.focus(button) }
      if control == "mouse" { tab.pointer_down() } else { tab.key_down(control) }
      down.push(control)
      holds.push((control, button))
      switched = none
    } else if 6 <= step < 9 {
      if rng.chance(0.5) { tab.press_in(button, "enter") } else { tab.fire_event(button, "click") }
      switched = if switched == button { none } else { button }
    } else if step == 9 {
      for _ in 0..2 { tab.press("p") }
      holds = []
      switched = none
    }

    expect pressed(tab).join("") == (switched else holds.last()?.1 else "")
  }
}

test "a pause stops the river, and forgets a key that was held" {
  tab = afloat()
  tab.key_down("up")
  tab.press("p")
  expect ground_covered(tab) == 0
  tab.click("Paddle on")
  expect ground_covered(tab) == 8
}

test "P pauses and resumes, and holding it down counts once" {
  tab = afloat()
  for is_paused in [true, false] {
    tab.key_down("p")
    for _ in 0..3 {
      expect tab.is_visible("The river waits") == is_paused
      tab.key_repeat("p")
    }

    tab.key_up("p")
    expect ground_covered(tab) == if is_paused { 0 } else { 8 }
  }
}

test "any way of resuming undoes any way of pausing, wherever the focus is" {
  set_time_limit(120s)
  tab = afloat()
  tab.focus(each("Left", "Hurry"))
  match each(0..3) {
    0 => tab.press("p")
    1 => tab.click("Pause")
    else => {
      tab.hide()
      tab.show()
    }
  }

  // None of the other keys works meanwhile.
  for key in ["a", "a", "a", "c", "w"] { tab.press(key) }
  expect tab.is_visible("The river waits")
  match each(0..5) {
    0 => tab.press("p")
    1 => tab.press_in("Back to the jetty", "shift+p")
    2 => {
      tab.click(css("dialog h2"))
      tab.press("p")
    }
    3 => tab.press("escape")
    else => tab.click("Paddle on")
  }

  wait(2s)
  expect tab.count(css("dialog, .captions, .notice span")) == 0 and meters_left(tab) == 234
}

test "leaving the tab pauses the river" {
  tab = afloat()
  tab.hide()
  tab.show()
  expect tab.is_visible("The river waits")
}

test "one finger can steer while another hurries, and an interrupted touch lets go" {
  tab = afloat()
  tab.finger_down("Hurry", 30.0, 30.0)
  for _ in 0..3 {
    expect not tab.is_visible("There are only reeds that way.")
    tab.finger_down("Left", 30.0, 30.0, finger: 2)
    tab.finger_up(finger: 2)
  }

  expect tab.is_visible("There are only reeds that way.")
  expect tab.attribute("Hurry", "aria-pressed") == "true"
  tab.cancel_touch()
  expect tab.attribute("Hurry", "aria-pressed") == "false"
}

test "the phrases stay in view as a reminder" {
  tab = afloat()
  expect tab.texts(css(".reminder li")) == ["rock", "left", "right", "clear"]
  expect tab.name_of(css(".reminder li:nth-child(2) .beats")) == "low low"
}

test "a caption leaves the buttons on the screen of a phone that's held sideways" {
  tab = afloat()
  tab.resize(568, 320)
  tab.press("c")
  wait(3s)
  for _ in 0..3 { tab.press("left") }
  expect tab.texts(css(".words b")) == ["clear"] and tab.count(css(".notice span")) == 1
  left = tab.bounding_box("Left")
  expect left.y + left.height <= 320.0
}

// These are phones both ways up, with and without the browser's own bars, and then larger screens.
const screen_sizes = [
  (320, 460), (320, 568), (360, 640), (390, 664), (568, 280), (568, 320), (667, 331), (667, 375),
  (740, 280), (844, 340), (932, 430), (640, 481), (768, 1024), (1200, 481), (1280, 720),
]

test "on any screen, the buttons stay put, and all that a trip shows fits without overlapping" {
  set_time_limit(120s)
  tab = if each(true, false) { open_tab("/?leg=dusk&river=3") } else { open_kept_run([5], 5) }
  tab.set_frame_rate(4)
  tab.click("Push off")
  buttons_at_first = screen_sizes.map(((width, height)) => {
    tab.resize(width, height)
    tab.bounding_boxes(css(".control"))
  })

  // It's at its most crowded with every phrase in the reminder, a caption and the longest notice.
  tab.press("c")
  expect becomes_true(
    40s,
    () => tab.is_visible("You barge into the hippo, and she barges back.")
      and tab.texts(css(".words b")) == ["hippo", "wait"],
  )
  for n, (width, height) in screen_sizes {
    tab.resize(width, height)
    expect tab.bounding_boxes(css(".control")) == buttons_at_first[n]
    parts = tab.bounding_boxes(
      css(".progress, .paddling button, .reminder li, .words > span, .notice span")
    )
    for i, part in parts {
      expect 0.0 <= part.x <= F64(width) - part.width and 0.0 <= part.y <= F64(height) - part.height
      expect not parts[..i].any(other => other.overlaps(part))
    }
  }
}
