import test_tabs { css }
import ../helpers {
  SilentSpeaker, bump_once, first_jetty, flood_card, jetty_of, open_flood, open_kept_run,
  paddle_reach,
}
import ../sound/cues { sea_music }
import ../sound/speaker { Speaker }

with test_tabs, Speaker = SilentSpeaker {}

fn times_sea_was_heard() -> Int {
  Speaker.play.calls.count(call => call.args.cue == sea_music[0].1)
}

test "with no pots left, the run ends at that reach's landing" {
  set_time_limit(240s)
  tab = open_kept_run([3, 1], 1)
  paddle_reach(tab, 3, bumps: 2)
  expect tab.texts(css("h1, .summary"))
    == ["Out of honey", "Your run is over, with 2 reaches to its name."]
  expect tab.texts(css(".reaches tbody tr, .total"))
    == ["1 3 2:00", "2 1 2:00", "3 0 1:36", "Total time 5:36"]
  expect tab.count(css(".map .mishap")) == 2 and tab.count(css(".story")) == 1
  expect tab.count(css(".sea")) == 0 and times_sea_was_heard() == 0
  expect tab.texts(css(".choices button")) == ["All legs", "The same flood again", "A new flood"]
  tab.click("The same flood again")
  expect jetty_of(tab) == first_jetty and tab.address() == "/?flood=7"
  tab.click("All legs")
  expect flood_card(tab) == ["Best: 2 reaches in 4:00", "Start a new flood"]
}

test "a run can end before any landing, and a new flood has another number" {
  set_time_limit(120s)
  tab = open_kept_run([], 1)
  bump_once(tab)
  tab.click("Pause")
  tab.click("Back to the jetty")
  expect tab.is_visible("You landed no reach.") and tab.texts(css(".total")) == ["Total time 0:00"]
  tab.click("A new flood")
  expect jetty_of(tab).starts_with("Reach 1 of 5. You have 5 pots")
  expect tab.address().starts_with("/?flood=") and tab.address() != "/?flood=7"
}

test "five reaches in order, with a pot to spare, reach the sea" {
  set_time_limit(600s)
  tab = open_flood(7)
  for reach in 1..=5 {
    paddle_reach(tab, reach, bumps: if reach == 3 { 0 } else { 1 })
    if reach < 5 { tab.click("On to reach {reach + 1}") }
  }

  expect tab.texts(css("h1, .summary"))
    == ["The sea!", "You brought 1 pot of honey through the flood."]
  expect tab.texts(css(".reaches tbody tr, .total"))
    == ["1 4 1:03", "2 3 1:15", "3 3 1:33", "4 2 1:34", "5 1 1:54", "Total time 7:19"]
  expect tab.name_of(css(".scene > svg")) == "The bow of a canoe, on the open sea"
  expect tab.count(css(".sea")) == 1 and tab.count(css(".wisp")) == 0
  expect tab.count(css(".scene .pot")) == 1 and times_sea_was_heard() == 1
  tab.resize(360, 700)
  expect not tab.overflows_horizontally(css("html"))
  expect tab.is_visible("The map of reach 5") and tab.count(css(".map .mishap")) == 1
  tab.click("All legs")
  expect flood_card(tab) == ["Best: the sea, with 1 pot in 7:19", "Start a new flood"]
  expect tab.texts(css("nav small")) == List.filled(4, "Not yet paddled")
}
