import test_tabs { BrowserTab, css, role, wait }
import ../helpers {
  SilentSpeaker, afloat, bump_once, on_phone, open_flood, open_kept_run, paddle_reach,
  store_kept_run,
}
import ../sound/speaker { Speaker }

with test_tabs, Speaker = SilentSpeaker {}

const apology = "Your changes couldn't be saved on this device."

test "with storage full, two taps of Left still miss the reef, and the pause tells of the save" {
  set_time_limit(120s)
  tab = on_phone()
  tab.set_storage_full(true)
  tab.click("Push off")
  wait(3s)
  for _ in 0..2 { tab.tap("Left") }
  wait(20s)
  expect tab.texts(css(".progress p"))[0].ends_with("5 pots · 1:34 left")
  tab.tap("Pause")
  expect tab.texts(css("dialog [role=alert]")) == [apology]
}

fn alerts(tab: BrowserTab) -> List<Text> { tab.texts(role(:alert)).filter(it => not it.is_empty()) }

test "a refused save is told at each pause and jetty, and never on the river, until one works" {
  tab = open_flood(7)
  tab.click("Push off")
  tab.set_storage_full(true)
  tab.press("c")
  for _ in 0..2 {
    expect alerts(tab) == []
    tab.press("p")
    expect alerts(tab) == [apology]
    tab.click("Back to the jetty")
    expect alerts(tab) == [apology]
    tab.click("Push off")
  }

  tab.set_storage_full(false)
  for key in ["c", "p"] { tab.press(key) }
  expect tab.is_visible("The river waits") and alerts(tab) == []
}

test "a refused save is told at a leg's landing, a reach's, and the end of a run" {
  set_time_limit(300s)
  place = each("leg", "reach", "end")
  tab = match place {
    "leg" => afloat()
    "reach" => open_flood(7)
    else => open_kept_run([], 1)
  }

  tab.set_storage_full(true)
  if place == "leg" {
    tab.set_frame_rate(4)
    tab.key_down("up")
    wait(50s)
  } else {
    paddle_reach(tab, 1, bumps: 1)
  }

  expect tab.count(css(".map")) == 1 and alerts(tab) == [apology]
  expect (tab.texts(css("h1")) == ["Out of honey"]) == (place == "end")
}

// A finger can't scroll the pause on these screens.
test "the pause has room for all that it can say, on the smallest phones" {
  set_time_limit(120s)
  tab = on_phone()
  store_kept_run(tab, [], 1)
  tab.set_storage_full(true)
  bump_once(tab)
  tab.press("p")
  expect tab.count(css("dialog p")) == 3
  for (width, height) in [(320, 460), (568, 280)] {
    tab.resize(width, height)
    (sheet, heading) = (tab.bounding_box(css("dialog")), tab.bounding_box(css("dialog h2")))
    buttons = tab.bounding_box(css("dialog footer"))
    expect sheet.y < heading.y and buttons.y + buttons.height < sheet.y + sheet.height
  }
}
