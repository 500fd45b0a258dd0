// These play the river on a phone, with more than one finger.
import test_tabs { BrowserTab, css, wait }
import ../helpers { SilentSpeaker, drumming_heard, meters_left, on_phone, pressed }
import ../sound/speaker { Speaker }

with test_tabs, Speaker = SilentSpeaker {}

fn second_finger_tap(tab: BrowserTab, button: Str) {
  tab.finger_down(button, 15.0, 15.0, finger: 2)
  tab.finger_up(finger: 2)
}

fn has_captions(tab: BrowserTab) -> Bool { tab.count(css(".captions")) == 1 }

test "a second finger pauses while Hurry is held, and resumes while a thumb rests on the screen" {
  set_time_limit(120s)
  tab = on_phone()
  tab.click("Push off")
  tab.finger_down("Hurry", 30.0, 30.0)
  wait(3s)
  second_finger_tap(tab, "Pause")
  tab.finger_up()
  at_pause = tab.texts(css(".progress p"))
  wait(30s)
  expect tab.is_visible("The river waits") and tab.texts(css(".progress p")) == at_pause
  expect at_pause[0].ends_with("5 pots · 1:54 left")

  tab.finger_down(css("dialog h2"), 15.0, 15.0)
  second_finger_tap(tab, "Paddle on")
  wait(2s)
  before = meters_left(tab)
  wait(2s)
  expect not tab.is_visible("The river waits") and before - meters_left(tab) == 8
}

type Click = finger | mouse | enter | space

test "a second finger switches captions while Hurry stays held, and so does each other way, once" {
  set_time_limit(120s)
  tab = on_phone()
  tab.click("Push off")
  tab.finger_down("Hurry", 30.0, 30.0)
  for is_on in [true, false] {
    second_finger_tap(tab, "Captions")
    expect has_captions(tab) == is_on and tab.attribute("Hurry", "aria-pressed") == "true"
  }

  tab.finger_up()
  for n, way in Click.all {
    match way {
      :finger => tab.tap("Captions")
      :mouse => tab.click("Captions")
      :enter => tab.press_in("Captions", "enter")
      :space => tab.press_in("Captions", "space")
    }

    expect has_captions(tab) == (n % 2 == 0)
  }
}

// What the other fingers do during a tap. A thumb that slides could start a scroll, and two a zoom.
type Company = nobody | resting | sliding | pinching | hurrying | leaving_first

fn put_down(tab: BrowserTab, company: Company, surface: Str) {
  match company {
    :nobody => {}
    :hurrying => tab.finger_down("Hurry", 45.0, 45.0)
    else => tab.finger_down(surface, 100.0, 12.0)
  }

  if company == :pinching { tab.finger_down(surface, 160.0, 12.0, finger: 3) }
  if company is :sliding | :pinching { tab.finger_move(surface, 60.0, -40.0) }
}

fn lift(tab: BrowserTab, company: Company) {
  if company != :nobody { tab.finger_up() }
  if company == :pinching { tab.finger_up(finger: 3) }
}

// The canoe starts two strokes from each bank, so this finds how many it has made, from 2 to -2.
fn strokes_left(tab: BrowserTab) -> Int {
  var strokes = 3
  while not tab.is_visible("There are only reeds that way.") {
    tab.press("left")
    strokes -= 1
  }

  strokes
}

// All that a tap can leave behind it.
fn outcome(tab: BrowserTab) -> Text {
  if tab.count(css(".paddling")) == 0 { return "at the jetty" }
  if tab.is_visible("The river waits") { return "paused" }
  captions = if has_captions(tab) { ", captions" } else { "" }
  "{strokes_left(tab)} left{captions}" + pressed(tab).join("")
}

const river_buttons: List<(Text, Text)> = [
  ("Captions", "0 left, captions"), ("Pause", "paused"), ("Left", "1 left"), ("Right", "-1 left"),
  ("Wait", "0 left"), ("Hurry", "0 left"),
]

test "every button of the river acts once for a tap, whatever the other fingers do" {
  set_time_limit(300s)
  company = each(Company.all)
  tab = on_phone()
  for (button, wanted) in river_buttons {
    tab.click("Push off")
    expect tab.count(css("button")) == river_buttons.size
    put_down(tab, company, css(".reminder"))
    tab.finger_down(button, 25.0, 25.0, finger: 2)
    if company == :leaving_first { lift(tab, company) }
    if button is "Wait" | "Hurry" { expect pressed(tab) == [button] }
    tab.finger_up(finger: 2)
    expect pressed(tab) == if company == :hurrying and button != "Pause" { ["Hurry"] } else { [] }
    if company != :leaving_first { lift(tab, company) }
    expect outcome(tab) == wanted

    if has_captions(tab) { tab.press("c") }
    if button != "Pause" { tab.press("p") }
    tab.click("Back to the jetty")
  }
}

const pause_buttons: List<(Text, Text)> = [
  ("Paddle on", "1 left"), ("Back to the jetty", "at the jetty"),
]

test "every button of the pause acts once for a tap, and the fingers that stay down spoil no stroke" {
  set_time_limit(180s)
  company = each(Company.all)
  tab = on_phone()
  tab.click("Push off")
  for (button, wanted) in pause_buttons {
    if company == :hurrying { put_down(tab, company, "") }
    tab.press("p")
    expect tab.count(css("dialog button")) == pause_buttons.size
    if company != :hurrying { put_down(tab, company, css("dialog h2")) }
    tab.finger_down(button, 25.0, 25.0, finger: 2)
    if company == :leaving_first { lift(tab, company) }
    tab.finger_up(finger: 2)
    if button == "Paddle on" { second_finger_tap(tab, "Left") }
    if company != :leaving_first { lift(tab, company) }
    expect outcome(tab) == wanted
  }

  // No click has gone through to the jetty's cards or drums.
  wait(2s)
  expect drumming_heard() == ""
}

test "a finger that slides off a button, is interrupted or scrolls the jetty makes no tap" {
  tab = on_phone()
  tab.scroll_by(css(".advice"), 0.0, 5000.0)
  tab.finger_down("Captions", 15.0, 15.0)
  before = tab.bounding_box("Captions")
  tab.finger_move("Captions", 15.0, 45.0)
  tab.finger_up()
  expect tab.bounding_box("Captions").y > before.y
  tab.click("Push off")
  for button in ["Captions", "Pause"] {
    tab.finger_down(button, 15.0, 15.0)
    tab.finger_move(button, 15.0, 100.0)
    tab.finger_up()
    tab.finger_down(button, 15.0, 15.0)
    tab.cancel_touch()
  }

  expect outcome(tab) == "0 left"
}
