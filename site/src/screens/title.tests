import test_tabs { css, open_tab }
import ../helpers {
  SilentSpeaker, bump_once, drifted_down, flood_card, jetty_of, open_kept_run, second_jetty,
}
import ../sound/speaker { Speaker }

with test_tabs, Speaker = SilentSpeaker {}

const blurb = "Five reaches to the sea, with five pots for them all"

test "the title screen offers the Flood from the start, and nothing to continue" {
  tab = open_tab("/")
  expect flood_card(tab) == [blurb, "Start a new flood"]
  tab.click("Start a new flood")
  expect tab.texts(css("h1")) == ["Reach 1 of 5"] and tab.address().starts_with("/?flood=")
  tab.click("All legs")
  expect flood_card(tab) == [blurb, "Start a new flood"]
}

test "night's landing offers it too" {
  set_time_limit(300s)
  tab = drifted_down(:night)
  expect tab.texts(css("header .kicker")) == ["Lantern Landing · 0 of 5 pots · 2:56"]
  tab.click("On to The Flood")
  expect tab.texts(css("h1")) == ["Reach 1 of 5"] and tab.count(css(".scene .pot")) == 5
}

test "another flood replaces the kept run only on pushing off" {
  tab = open_kept_run([4], 3)
  tab.visit("/?flood=8")
  expect jetty_of(tab).starts_with("Reach 1 of 5. You have 5 pots")
  expect tab.is_visible("Pushing off gives up your run of flood 7.")
  tab.click("All legs")
  expect flood_card(tab)[1] == "Continue flood 7, reach 2, with 3 pots"
  tab.click("Continue flood 7, reach 2, with 3 pots")
  expect jetty_of(tab) == second_jetty(3) and tab.count(css(".warning-note")) == 0

  tab.visit("/?flood=8")
  for step in ["Push off", "Pause", "Back to the jetty", "All legs"] { tab.click(step) }
  expect flood_card(tab) == [blurb, "Continue flood 8, reach 1, with 5 pots", "Start a new flood"]
}

test "a run has ended as soon as its last pot is gone, whatever becomes of its tab" {
  bump_once(open_kept_run([1], 1))
  expect flood_card(open_tab("/")) == ["Best: 1 reach in 2:00", "Start a new flood"]
}

test "a leg in between leaves the kept run alone, and has its own five pots" {
  tab = open_kept_run([4], 3)
  for step in ["All legs", "The Shallows"] { tab.click(step) }
  bump_once(tab)
  expect tab.count(css(".scene .pot")) == 4
  expect flood_card(open_tab("/"))[1] == "Continue flood 7, reach 2, with 3 pots"
}

test "best trips from before the Flood still show, even if what's kept of it can't be read" {
  tab = open_tab("/")
  tab.store(:local, "best-scores", `{"dawn":{"pots":4,"seconds":130}}`)
  tab.store(:local, "flood", each("soggy", `{"kept":{"flood":7,"pots":9,"landings":[]}}`))
  tab.reload()
  expect tab.texts(css("nav small"))[0] == "Best: 4 pots in 2:10"
  expect flood_card(tab) == [blurb, "Start a new flood"]
}

test "the main button offers the first leg that has no best trip, or else the last" {
  (legs, label) = each(
    ("dawn dusk", "On to Crocodile Bend"),
    ("dawn noon dusk night", "On to The Long Dark"),
    ("noon", "Learn the drums"),
  )
  scores = legs.split(' ').list().map(leg => "\"{leg}\":" + `{"pots":4,"seconds":130}`)
  tab = open_tab("/")
  tab.store(:local, "best-scores", `{` + scores.join(",") + `}`)
  tab.reload()
  expect tab.texts(css(".start")) == [label]
}

test "the title screen keeps the light of the last leg that was chosen, even after a flood" {
  tab = open_tab("/")
  expect tab.count(css("main.at-dawn")) == 1
  for (step, light) in [
    ("The Long Dark", "night"), ("All legs", "night"), ("Start a new flood", "flood"),
    ("All legs", "night"),
  ] {
    tab.click(step)
    expect tab.count(css("main.at-{light}")) == 1
    expect (tab.count(css("#lamplight")) == 1) == (light == "night")
  }
}
