// These play the river on a phone, with more than one finger.
import test_tabs { BrowserTab, css, wait }
import ../helpers { SilentSpeaker, meters_left, on_phone }
import ../sound/speaker { Speaker }

with test_tabs, Speaker = SilentSpeaker {}

fn second_finger_tap(tab: BrowserTab, button: Str) {
  tab.finger_down(button, 15.0, 15.0, finger: 2)
  tab.finger_up(finger: 2)
}

fn has_captions(tab: BrowserTab) -> Bool { tab.count(css(".captions")) == 1 }

test "a second finger pauses while Hurry is held, and resumes while a thumb rests on the screen" {
  set_time_limit(120s)
  tab = on_phone()
  tab.click("Push off")
  tab.finger_down("Hurry", 30.0, 30.0)
  wait(3s)
  second_finger_tap(tab, "Pause")
  tab.finger_up()
  at_pause = tab.texts(css(".progress p"))
  wait(30s)
  expect tab.is_visible("The river waits") and tab.texts(css(".progress p")) == at_pause
  expect at_pause[0].ends_with("5 pots · 1:55 left")

  tab.finger_down(css("dialog h2"), 15.0, 15.0)
  second_finger_tap(tab, "Paddle on")
  wait(2s)
  before = meters_left(tab)
  wait(2s)
  expect not tab.is_visible("The river waits") and before - meters_left(tab) == 8
}

test "a second finger switches captions while Hurry stays held, and so does each other way, once" {
  set_time_limit(120s)
  tab = on_phone()
  tab.click("Push off")
  tab.finger_down("Hurry", 30.0, 30.0)
  for is_on in [true, false] {
    second_finger_tap(tab, "Captions")
    expect has_captions(tab) == is_on and tab.attribute("Hurry", "aria-pressed") == "true"
  }

  tab.finger_up()
  for way in 0..4 {
    match way {
      0 => tab.tap("Captions")
      1 => tab.click("Captions")
      2 => tab.press_in("Captions", "enter")
      else => tab.press_in("Captions", "space")
    }

    expect has_captions(tab) == (way % 2 == 0)
  }
}
