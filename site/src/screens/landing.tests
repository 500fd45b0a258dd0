import test_tabs { BoundingBox, BrowserTab, css, wait }
import ../helpers {
  SilentSpeaker, afloat, beats_drawn, drifted_down, drumming_heard, in_letters, landed,
  wait_for_map,
}
import ../map/chart { midstream }
import ../sound/speaker { Speaker }

with test_tabs, Speaker = SilentSpeaker {}

// The 240 meters of the first leg run from 50 to 1110 on the map, and a lane is 22 wide.
fn on_map(meters: Int, lane: Int) -> Text {
  x = 50.0 + 1060.0 * F64(meters) / 240.0
  "{x.to_fixed(1)} {(midstream(x) + 22.0 * F64(lane - 2)).to_fixed(1)}"
}

test "the landing gives the result, and maps the rocks and where they were hit" {
  set_time_limit(120s)
  tab = landed()
  expect tab.texts(css("header .kicker")) == ["Heron Landing · 1 of 5 pots · 1:05"]
  expect tab.texts(css(".drummer text")) == ["Denne", "Ilua", "Birri", "Wemba", "Nolo"]
  expect tab.count(css(".map .rock")) == 16 and tab.count(css(".mishap")) == 4
  for (meters, lane) in [(90, 3), (130, 4), (170, 3), (210, 2)] {
    expect tab.count(css(".mishap[transform='translate({on_map(meters, lane)})']")) == 1
    expect tab.count(css(".rock[transform^='translate({on_map(meters, lane)})']")) == 1
  }

  route = tab.attribute(css(".route"), "d") else ""
  expect route.starts_with("M{on_map(0, 2)}L")
  expect route.ends_with(on_map(240, 1).cut(' ').1 else "no height")
  tab.click("On to Crocodile Bend")
  expect tab.texts(css("h1")) == ["Crocodile Bend"] and tab.count(css(".scene .pot")) == 5
}

test "drifting down dawn's river 0 breaks every pot, and the map opens on the first late news" {
  set_time_limit(120s)
  tab = drifted_down(:dawn, river: 0)
  expect tab.texts(css("header .kicker, h1"))
    == ["Heron Landing · 0 of 5 pots · 1:07", "No honey, but what a story."]
  expect tab.texts(css(".story h2, .story p")) == [
    "Message 4 of 14",
    "The lookout at Ilua saw you in midstream, with a rock 2 m ahead. Her news took 3 drums and 3.8 seconds to reach you. By then you had already reached the danger.",
  ]

  tab.click("Again, with new rocks")
  expect tab.texts(css("h1")) == ["The Shallows"] and tab.count(css(".scene .pot")) == 5
  expect tab.address().starts_with("/?leg=dawn&river=") and tab.address() != "/?leg=dawn&river=0"
}

// README.md gives these strokes, which are ten seconds apart.
test "each stroke that answers a warning saves a pot, and the greeting goes by the pots" {
  set_time_limit(300s)
  (strokes, result, heading) = each(
    (5, "5 of 5 pots · 1:00", "Not a drop spilled."),
    (4, "4 of 5 pots · 1:01", "Most of the honey made it."),
    (3, "3 of 5 pots · 1:03", "Most of the honey made it."),
    (2, "2 of 5 pots · 1:04", "They heard you coming. Every bump."),
    (1, "1 of 5 pots · 1:05", "They heard you coming. Every bump."),
  )
  tab = afloat()
  tab.set_frame_rate(4)
  wait(8s)
  for side in ["right", "right", "left", "left", "left"][..strokes] {
    tab.press(side)
    wait(10s)
  }

  wait_for_map(tab)
  expect tab.texts(css("header .kicker, h1")) == ["Heron Landing · {result}", heading]
}

test "strokes are lost while a reef has the canoe stopped, with no word of reeds" {
  set_time_limit(120s)
  tab = afloat()
  wait(13500ms)
  for _ in 0..4 { tab.press("left") }
  expect tab.texts(css(".notice span")) == ["Crunch. You hit a rock."]
  tab.set_frame_rate(4)
  wait_for_map(tab)
  expect tab.texts(css("header .kicker, .story h2"))
    == ["Heron Landing · 0 of 5 pots · 1:07", "Message 4 of 14"]
}

// The numbers of the messages whose marks are wholly inside the map's frame.
fn numbers_in_view(tab: BrowserTab) -> List<Int> {
  map = tab.bounding_box(css(".map"))
  var numbers = List<Int>()
  for n, mark in tab.bounding_boxes(css(".message circle")) {
    if map.x < mark.x < map.x + map.width - mark.width
        and map.y < mark.y < map.y + map.height - mark.height {
      numbers.push(n + 1)
    }
  }

  numbers
}

test "a phone's map opens zoomed in on the chosen message, and a wide screen's shows them all" {
  set_time_limit(180s)
  width = each(390, 1280)
  tab = afloat()
  tab.set_frame_rate(4)
  tab.resize(width, 780)
  wait_for_map(tab)
  numbers = numbers_in_view(tab)
  expect numbers.has(4) and (numbers.size == 14) == (width == 1280)
  expect tab.is_disabled("Show all") == (width == 1280)
}

fn number_at(tab: BrowserTab, selector: Str, attribute: Str) -> F64 {
  tab.attribute(css(selector), attribute)?.to_float() else panic("there's no such number")
}

test "the gossip is listed, and the chosen message is traced on the map" {
  set_time_limit(120s)
  tab = landed()
  expect tab.texts(css(".message .said"))[..4] == ["clear", "rock, right", "clear", "rock, right"]
  expect tab.texts(css("tbody tr"))[..2]
    == ["1 clear Denne 3 2.0 s good", "2 rock, right Denne 2 2.4 s stale"]

  // The first stale message is chosen to begin with. The canoe was seen at 14 m, and went 9.6 m
  // more.
  expect tab.texts(css(".story p")) == [
    "The lookout at Denne saw you in midstream, with a rock 36 m ahead. Her news took 2 drums and 2.4 seconds to reach you. By then you were right of midstream, with nothing in your way.",
  ]
  expect number_at(tab, ".journey .seen", "cx").is_near(112.0, 1.0)
  expect number_at(tab, ".journey .seen", "cy").is_near(midstream(112.0), 1.0)
  expect number_at(tab, ".journey .heard", "cx").is_near(154.0, 2.0)
  expect number_at(tab, ".journey .heard", "cy").is_near(midstream(154.0) + 22.0, 1.0)
  stretch = (tab.attribute(css(".chosen .stretch"), "d") else "")[1..].cut(' ').0
  expect stretch.to_float() is some(start) and start.is_near(112.0, 2.0)

  // It went from Denne, on the left bank at 48 m, to the drummer on the right bank at 24 m.
  hops =
    "M262.0 {(midstream(262.0) - 78.0).to_fixed(1)}L156.0 {(midstream(156.0) + 78.0).to_fixed(1)}L"
  expect (tab.attribute(css(".hops"), "d") else "").starts_with(hops)
  expect tab.count(css(".halo")) == 2
  expect tab.bounding_box(css(".map svg:has(.route)")).x
    .is_near(tab.bounding_box(css(".map")).x, 3.0)

  before = drumming_heard().size
  tab.click("Hear it")
  wait(2s)
  expect drumming_heard()[before..] == "HLHHH"

  tab.click("Earlier message")
  expect tab.texts(css(".story h3")) == ["“clear”"] and tab.count(css(".halo")) == 3
  tab.click("Message 3: clear")
  tab.click("Later message")
  expect tab.texts(css(".chosen .count")) == ["4"]
  tab.click(css(".message .count", text: "2"))
  expect tab.attribute("Message 2: rock, right", "aria-current") == "true"
}

table drumming_of(words: Str) -> Str {
  "clear"       => "LHL"
  "rock, left"  => "HLHLL"
  "rock, right" => "HLHHH"
  else          => "something that wasn't said on this trip"
}

test "the map and the table account for every beat that was heard on the way" {
  set_time_limit(180s)
  tab = landed()
  said = tab.texts(css(".message .said"))
  expect tab.texts(css("tbody .row-link")) == said
  var on_the_map = ""
  for n, words in said {
    tab.click("Message {n + 1}: {words}")
    expect in_letters(tab.name_of(css(".story .beats"))) == drumming_of(words)
    on_the_map.add(drumming_of(words).repeat(tab.count(css(".halo"))))
  }

  expect on_the_map == drumming_heard()
}

test "a message is played back in the lookouts' rhythm, with a rest after each phrase" {
  set_time_limit(120s)
  tab = landed()
  before = drumming_heard().size
  tab.click("Hear it")
  wait(100ms)
  for so_far in ["H", "HL", "HLH", "HLH", "HLHH", "HLHHH"] {
    expect drumming_heard()[before..] == so_far
    wait(200ms)
  }
}

fn with_margin(box: BoundingBox, pixels: F64) -> BoundingBox {
  BoundingBox {
    x: box.x - pixels,
    y: box.y - pixels,
    width: box.width + 2.0 * pixels,
    height: box.height + 2.0 * pixels,
  }
}

// A leg's drums stand in the same places on every river. At night, Birri is the first village.
test "on each leg's map, a bank's name is on its own side, and well clear of all else" {
  set_time_limit(300s)
  leg = each(Leg.night, :dawn, :noon, :dusk)
  tab = drifted_down(leg)
  if leg == :night { expect tab.texts(css(".drummer text"))[0] == "Birri" }
  marks = tab.bounding_boxes(css(".drummer, .message circle"))
  words = tab.bounding_boxes(css(".message .said"))
  for name in tab.bounding_boxes(css(".bank-name")) {
    expect not marks.any(mark => with_margin(name, 20.0).overlaps(mark))

    // The words slant, so the corner of their box that's nearest to a name is already a margin.
    expect not words.any(word => name.overlaps(word))
  }

  map = tab.bounding_box(css(".map"))
  water = tab.bounding_box(css(".map .water"))
  left = tab.bounding_box(css(".bank-name", text: "left bank"))
  right = tab.bounding_box(css(".bank-name", text: "right bank"))
  expect map.y < left.y < water.y
  expect water.y + water.height < right.y < map.y + map.height - right.height
}

// The chosen message's number, if all of its row shows in the table's box, below the headings.
fn chosen_row_in_view(tab: BrowserTab) -> Int? {
  chosen = css("tbody tr:has([aria-current])")
  text = try tab.texts(chosen).first()
  row = tab.bounding_box(chosen)
  box = tab.bounding_box(css(".messages"))
  heading = tab.bounding_boxes(css(".messages th"))[0]

  // A box scrolls by whole pixels.
  is_in_view =
    row.y > heading.y + heading.height - 1.0 and row.y + row.height < box.y + box.height + 1.0
  if is_in_view { text.cut(' ').0.to_int() } else { none }
}

test "the night's map opens on message 5, with a gap between its phrases and its row in view" {
  set_time_limit(300s)
  tab = drifted_down(:night)
  expect tab.texts(css(".story h2")) == ["Message 5 of 29"]
  expect beats_drawn(tab, ".story") == "HLH LL"
  expect chosen_row_in_view(tab) == 5
  tab.click(css(".message .count", text: "29"))
  wait(500ms)
  expect chosen_row_in_view(tab) == 29
}

test "however a message is chosen or the table sorted, its row shows and the page stays still" {
  set_time_limit(400s)
  tab = drifted_down(:night)
  for (width, height) in [(1280, 800), (1000, 500), (390, 664)] {
    tab.resize(width, height)
    for order in ["No.", "Age", "Age", "From"] {
      tab.click(css("th button", text: order))
      wait(500ms)
      expect chosen_row_in_view(tab) is not none
      tab.scroll_by(css(".messages"), 0.0, 300.0)

      // These clicks don't scroll to their targets. On the smaller screens, the table is then below
      // the window. The same message is chosen twice, with the table scrolled away in between.
      for (target, number) in [
        ("29", 29), ("Later message", 1), ("Earlier message", 29), ("14", 14),
      ] {
        expect choose_without_moving(tab, target) == number
      }

      tab.scroll_by(css(".messages"), 0.0, if order == "Age" { 900.0 } else { -900.0 })
      expect choose_without_moving(tab, "14") == 14
    }
  }
}

fn choose_without_moving(tab: BrowserTab, label: Str) -> Int? {
  tab.focus("All legs")
  before = tab.bounding_box(css("h1"))
  tab.fire_event(
    if label.to_int() is none { label } else { css(".message .count", text: label) },
    "click",
  )
  wait(500ms)
  expect tab.bounding_box(css("h1")) == before
  chosen_row_in_view(tab)
}
