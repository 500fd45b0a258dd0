import test_tabs { css, open_tab, wait }
import ./helpers { SilentSpeaker }

with test_tabs, Speaker = SilentSpeaker {}

test "the fog closes over the village, and hides a reef until the bow is nearly on it" {
  tab = open_tab("/?leg=dawn&river=0")
  tab.set_frame_rate(10)
  expect tab.count(css(".village")) == 1
  tab.click("Push off")
  wait(10s)
  expect tab.count(css(".village")) == 0 and tab.count(css(".scene .rock")) == 0
  wait(2500ms)
  expect tab.count(css(".scene .rock")) > 0 and tab.count(css(".scene .pot")) == 5
  wait(1s)
  expect tab.count(css(".scene .pot")) == 4
}

test "the screens fit a phone" {
  tab = open_tab("/")
  tab.resize(360, 700)
  for next in ["The Long Dark", "Push off", "Pause"] {
    expect not tab.overflows_horizontally(css("html, main > :last-child"))
    tab.click(next)
  }
}
