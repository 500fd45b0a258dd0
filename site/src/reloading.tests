// These need the real speaker, since a page that's being reloaded can't reach a test's fake one.
import test_tabs { css }
import ./helpers { bump_once, jetty_of, open_kept_run, second_jetty }

with test_tabs

test "reloading or turning back resets the clock, but a lost pot stays lost" {
  set_time_limit(120s)
  tab = open_kept_run([4], 4)
  bump_once(tab)
  if each(true, false) {
    tab.reload()
  } else {
    tab.click("Pause")
    tab.click("Back to the jetty")
  }

  expect jetty_of(tab) == second_jetty(3)
  tab.click("Push off")
  expect tab.texts(css(".progress p")) == ["442 m to go · 3 pots · 2:13 left"]
}
