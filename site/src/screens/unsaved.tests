import test_tabs { css, wait }
import ../helpers { SilentSpeaker, on_phone }
import ../sound/speaker { Speaker }

with test_tabs, Speaker = SilentSpeaker {}

const apology = "Your changes couldn't be saved on this device."

test "with storage full, two taps of Left still miss the reef, and the pause tells of the save" {
  set_time_limit(120s)
  tab = on_phone()
  tab.set_storage_full(true)
  tab.click("Push off")
  wait(3s)
  for _ in 0..2 { tab.tap("Left") }
  wait(20s)
  expect tab.texts(css(".progress p"))[0].ends_with("5 pots · 1:34 left")
  tab.tap("Pause")
  expect tab.texts(css("dialog [role=alert]")) == [apology]
}
