import test_tabs { css, wait }
import ../helpers { SilentSpeaker, afloat }
import ../sound/speaker { Speaker }

with test_tabs, Speaker = SilentSpeaker {}

test "captions are off until they're switched on, and that's remembered" {
  tab = afloat()
  wait(3s)
  expect tab.count(css(".captions")) == 0
  tab.press("c")
  expect tab.texts(css(".words b")) == ["clear"]
  expect afloat().attribute("Captions", "aria-pressed") == "true"
}

test "a caption is faint beats, then clear beats, and words only once they arrive" {
  tab = afloat()
  tab.click("Captions")
  wait(1100ms)
  expect tab.name_of(css(".in-the-air .beats")) == "3 faint beats"
  wait(4900ms)
  expect tab.name_of(css(".in-the-air .beats")) == "high low high"
  expect tab.texts(css(".words b")) == ["clear"]
  wait(1s)
  expect tab.texts(css(".words b")) == ["rock", "right"]
  expect tab.texts(css(".age"))[0].ends_with("saw you 3 s ago")
}

test "once the advice is taken the drums say clear, and then the caption goes" {
  tab = afloat()
  tab.click("Captions")
  wait(7s)
  tab.press("right")
  wait(4s)
  expect tab.texts(css(".words b")) == ["clear"]
  wait(3500ms)
  expect tab.texts(css(".words b")) == []
}

test "a caption gives the stale advice, even if the canoe has already moved" {
  tab = afloat()
  tab.click("Captions")
  wait(5s)
  tab.press("right")
  wait(2s)
  expect tab.texts(css(".words b")) == ["rock", "right"]
}

test "a caption's beats come in the order they're drummed, and each word keeps its own" {
  tab = afloat()
  tab.click("Captions")
  wait(5650ms)
  expect tab.name_of(css(".in-the-air .beats")) == "high low"
  wait(600ms)
  expect tab.name_of(css(".in-the-air .beats")) == "high low high high"
  wait(1s)
  expect tab.attribute(css(".words > :first-child .beats"), "aria-label") == "high low high"
  expect tab.attribute(css(".words > :last-child .beats"), "aria-label") == "high high"
}
