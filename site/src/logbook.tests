import test_tabs { css, open_tab }
import ./helpers { SilentSpeaker, landed }
import ./sound/speaker { Speaker }

with test_tabs, Speaker = SilentSpeaker {}

test "a landing is remembered, and the first screen then offers the next leg" {
  set_time_limit(180s)
  landed().close()
  tab = open_tab("/")
  expect tab.texts(css("nav small"))[..2] == ["Best: 1 pot in 1:05", "Not yet paddled"]
  tab.click("On to Crocodile Bend")
  expect tab.texts(css("h1")) == ["Crocodile Bend"]
}

test "a worse trip leaves the best one standing" {
  set_time_limit(180s)
  open_tab("/").store(:local, "best-scores", `{"dawn":{"pots":4,"seconds":130}}`)
  tab = landed()
  tab.click("All legs")
  expect tab.texts(css("nav small"))[0] == "Best: 4 pots in 2:10"
}

test "a better trip replaces the best one, and leaves the other legs' alone" {
  set_time_limit(180s)
  scores = `{"dawn":{"pots":1,"seconds":66},"noon":{"pots":3,"seconds":80}}`
  open_tab("/").store(:local, "best-scores", scores)
  tab = landed()
  tab.click("All legs")
  expect tab.texts(css("nav small"))[..2] == ["Best: 1 pot in 1:05", "Best: 3 pots in 1:20"]
}

test "scores that can't be read count as none" {
  tab = open_tab("/")
  tab.store(:local, "best-scores", "soggy")
  tab.reload()
  expect tab.is_visible("Learn the drums")
}
