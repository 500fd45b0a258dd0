// These need the real speaker, since a page that's being reloaded can't reach a test's fake one.
import test_tabs { css }
import ./helpers { bump_once, first_jetty, flood_card, jetty_of, open_kept_run, second_jetty }

with test_tabs

test "reloading or turning back resets the clock, but a lost pot stays lost" {
  set_time_limit(120s)
  tab = open_kept_run([4], 4)
  bump_once(tab)
  if each(true, false) {
    tab.reload()
  } else {
    tab.click("Pause")
    tab.click("Back to the jetty")
  }

  expect jetty_of(tab) == second_jetty(3)
  tab.click("Push off")
  expect tab.texts(css(".progress p")) == ["442 m to go · 3 pots · 2:13 left"]
}

test "with no pot left, reloading or turning back ends the run" {
  set_time_limit(120s)
  tab = open_kept_run([3, 1], 1)
  bump_once(tab)
  if each(true, false) {
    tab.reload()
  } else {
    tab.click("Pause")
    expect tab.is_visible("You have no pots left, so turning back ends the run.")
    tab.click("Back to the jetty")
  }

  expect tab.texts(css(".summary")) == ["Your run is over, with 2 reaches to its name."]
  expect tab.texts(css(".reaches tbody tr, .total")) == ["1 3 2:00", "2 1 2:00", "Total time 4:00"]
  expect tab.count(css(".map, .scene .pot")) == 0
  tab.reload()
  expect jetty_of(tab) == first_jetty
  tab.click("All legs")
  expect flood_card(tab) == ["Best: 2 reaches in 4:00", "Start a new flood"]
}
