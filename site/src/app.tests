import test_tabs { BrowserTab, becomes_true, css, open_tab, wait }
import ./helpers { SilentSpeaker, meters_left }

with test_tabs, Speaker = SilentSpeaker {}

test "the fog closes over the village, and hides a reef until the bow is nearly on it" {
  tab = open_tab("/?leg=dawn&river=0")
  tab.set_frame_rate(10)
  expect tab.count(css(".village")) == 1
  tab.click("Push off")
  wait(10s)
  expect tab.count(css(".village")) == 0 and tab.count(css(".scene .rock")) == 0
  wait(2500ms)
  expect tab.count(css(".scene .rock")) > 0 and tab.count(css(".scene .pot")) == 5
  wait(1s)
  expect tab.count(css(".scene .pot")) == 4
}

test "the screens fit a phone" {
  tab = open_tab("/")
  tab.resize(360, 700)
  for next in ["The Long Dark", "Push off", "Pause"] {
    expect not tab.overflows_horizontally(css("html, main > :last-child"))
    tab.click(next)
  }
}

test "a hippo that nobody waited for looms out of the fog, and is bumped" {
  set_time_limit(120s)
  tab = open_tab("/?leg=dusk&river=3")
  tab.set_frame_rate(4)
  tab.click("Push off")
  expect becomes_true(30s, () => tab.count(css(".scene .hippo")) == 1)
  wait(2s)
  expect tab.texts(css(".notice span")) == ["You barge into the hippo, and she barges back."]
}

test "a crocodile bites a canoe that drifts" {
  set_time_limit(120s)
  tab = open_tab("/?leg=noon&river=0")
  tab.set_frame_rate(4)
  tab.click("Push off")
  wait(24500ms)
  expect tab.texts(css(".progress p"))[0].ends_with("3 pots · 0:24")
  expect tab.texts(css(".notice span")) == ["Too slow. The crocodile bites the hull."]
}

test "following the captions gets all the honey past rocks, hippos, currents and a crocodile" {
  set_time_limit(180s)
  tab = open_tab("/?leg=dusk&river=3")
  tab.set_frame_rate(4)
  tab.click("Captions")
  tab.click("Push off")
  var words = List<Text>(), notices: List<Text> = [""]
  while meters_left(tab) > 28 {
    wait(500ms)
    expect tab.count(css(".scene .hippo")) == 0
    shown = tab.texts(css(".words b"))
    if shown != words { obey(tab, shown) }
    words = shown
    notice = tab.texts(css(".notice span")).join("")
    if notice != notices.last() {
      react(tab, notice)
      notices.push(notice)
    }
  }

  expect tab.count(css(".scene .pot")) == 5
  expect notices.count(notice => notice.contains("hippo wades off")) == 2
  expect notices.count(notice => notice.starts_with("A current")) == 2
  expect notices.has("Jaws snap behind you. You're past.")
}

fn obey(tab: BrowserTab, words: [Text]) {
  if words.is_empty() { return }
  set_held(tab, "Hurry", "up", words.has("hurry"))
  set_held(tab, "Wait", "down", words.has("wait"))
  for word in words {
    if word == "left" or word == "right" { tab.press(word) }
  }
}

fn set_held(tab: BrowserTab, button: Str, key: Str, is_wanted: Bool) {
  if (tab.attribute(button, "aria-pressed") == "true") == is_wanted { return }
  if is_wanted { tab.key_down(key) } else { tab.key_up(key) }
}

// The lesson says to take back a current's stroke.
fn react(tab: BrowserTab, notice: Str) {
  if notice == "A current carries you one stroke left." { tab.press("right") }
  if notice == "A current carries you one stroke right." { tab.press("left") }
}
