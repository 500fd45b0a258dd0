import test_tabs { css }
import ../helpers { SilentSpeaker, landed }
import ../map/chart { midstream }
import ../sound/speaker { Speaker }

with test_tabs, Speaker = SilentSpeaker {}

// The 240 meters of the first leg run from 50 to 1110 on the map, and a lane is 22 wide.
fn on_map(meters: Int, lane: Int) -> Text {
  x = 50.0 + 1060.0 * F64(meters) / 240.0
  "{x.to_fixed(1)} {(midstream(x) + 22.0 * F64(lane - 2)).to_fixed(1)}"
}

test "the landing gives the result, and maps the rocks and where they were hit" {
  set_time_limit(120s)
  tab = landed()
  expect tab.texts(css("header .kicker")) == ["Heron Landing · 1 of 5 pots · 1:05"]
  expect tab.texts(css(".drummer text")) == ["Denne", "Ilua", "Birri", "Wemba", "Nolo"]
  expect tab.count(css(".map .rock")) == 16 and tab.count(css(".mishap")) == 4
  for (meters, lane) in [(90, 3), (130, 4), (170, 3), (210, 2)] {
    expect tab.count(css(".mishap[transform='translate({on_map(meters, lane)})']")) == 1
    expect tab.count(css(".rock[transform^='translate({on_map(meters, lane)})']")) == 1
  }

  route = tab.attribute(css(".route"), "d") else ""
  expect route.starts_with("M{on_map(0, 2)}L")
  expect route.ends_with(on_map(240, 1).cut(' ').1 else "no height")
  tab.click("On to Crocodile Bend")
  expect tab.texts(css("h1")) == ["Crocodile Bend"] and tab.count(css(".scene .pot")) == 5
}
