import test_tabs { BrowserTab, css, open_blank_tab, open_tab, wait }
import ./rules/flood { Reach, reach_river }
import ./rules/hazards { Lane, Position, meter, middle_lane }
import ./rules/legs { Leg }
import ./rules/lookout { look }
import ./sound/cues { Cue }
import ./sound/speaker { Speaker }

// River 0 of the first leg has reefs at 50, 90, 130, 170 and 210 meters.
pub fn afloat() -> BrowserTab {
  tab = open_tab("/?leg=dawn&river=0")
  tab.set_frame_rate(10)
  tab.click("Push off")
  tab
}

pub fn meters_left(tab: BrowserTab) -> Int {
  tab.texts(css(".progress p"))[0].cut(' ').0.to_int() else panic("no distance is shown")
}

// The labels of the paces' buttons that are lit.
pub fn pressed(tab: BrowserTab) -> List<Text> { tab.texts(css(".control[aria-pressed=true]")) }

pub data SilentSpeaker {}

pub SilentSpeaker is Speaker {
  fn switch_on(self) -> Speaker.switch_on { :working }
  fn play(self, _cue: Cue, _delay_seconds: F64) {}
  fn set_river_loudness(self, _loudness: F64) {}
}

pub fn drum_cues() -> List<Cue> {
  Speaker.play.calls.map(call => call.args.cue).filter(cue => cue.sound is :low_drum | :high_drum)
}

// All the drumming so far, with H for a high beat and L for a low one.
pub fn drumming_heard() -> Text {
  drum_cues().map(cue => if cue.sound == :high_drum { "H" } else { "L" }).join("")
}

// Turns "high low" into "HL".
pub fn in_letters(beats: Str) -> Text {
  beats.replace("high", "H").replace("low", "L").replace(" ", "")
}

// This paddler takes the first warning before it has fully arrived, and then does nothing more. She
// hits the other four reefs, in lanes 3, 4, 3 and 2, and ends in lane 1.
pub fn landed() -> BrowserTab {
  tab = afloat()
  tab.set_frame_rate(4)
  wait(5500ms)
  tab.press("right")
  wait(65s)
  tab
}

pub fn wait_for_map(tab: BrowserTab) {
  while tab.count(css(".map")) == 0 { wait(10s) }
}

// This paddler never steers. River 5 of the night leg then has 29 messages.
pub fn drifted_down(leg: Leg, river: Int = 5) -> BrowserTab {
  tab = open_tab("/?leg={leg.name}&river={river}")
  tab.set_frame_rate(4)
  tab.click("Push off")
  wait_for_map(tab)
  tab
}

// The beats that are drawn in an element, such as "HLH LL". A space is a gap at least a beat wide,
// and a ? is one that's neither that nor under a third of it.
pub fn beats_drawn(tab: BrowserTab, selector: Str) -> Text {
  letters = in_letters(tab.name_of(css("{selector} .beats")))
  boxes = tab.bounding_boxes(css("{selector} .beats i"))
  var drawn = ""
  for n, box in boxes {
    gap = if n == 0 { 0.0 } else { box.x - boxes[n - 1].x - boxes[n - 1].width }
    if gap > box.width / 3.0 {
      drawn.add(if gap >= box.width { " " } else { "?" })
    }

    drawn.add(letters[n..n + 1])
  }

  drawn
}

pub fn open_flood(flood: Int) -> BrowserTab {
  tab = open_tab("/?flood={flood}")
  tab.set_frame_rate(4)
  tab
}

// Opens flood 7's first jetty on a touch screen.
pub fn on_phone() -> BrowserTab {
  tab = open_blank_tab()
  tab.add_touch_screen()
  tab.resize(390, 780)
  tab.visit("/?flood=7")
  tab.set_frame_rate(4)
  tab
}

// Saves a run of flood 7, which has landed with each of these pots, in two minutes each.
pub fn store_kept_run(tab: BrowserTab, landed_with: [Int], pots: Int) {
  landings = landed_with.map(it => `{"seconds":120,"pots":` + "{it}}").join(",")
  run = `{"flood":7,"has_met_crest":false,"pots":` + "{pots}" + `,"landings":[` + landings + "]}"
  tab.store(:local, "flood", `{"kept":` + run + "}")
}

pub fn open_kept_run(landed_with: [Int], pots: Int) -> BrowserTab {
  tab = open_tab("/")
  store_kept_run(tab, landed_with, pots)
  tab.visit("/?flood=7")
  tab.set_frame_rate(4)
  tab
}

// A jetty's heading, and its pots and time.
pub fn jetty_of(tab: BrowserTab) -> Text { tab.texts(css("h1, .advice")).join(". ") }

// What the title screen says of the Flood, and what it offers.
pub fn flood_card(tab: BrowserTab) -> List<Text> { tab.texts(css(".flood small, .flood button")) }

// These are flood 7's.
pub const first_jetty = "Reach 1 of 5. You have 5 pots, and 1:57 to paddle 390 m."

pub fn second_jetty(pots: Int) -> Text {
  "Reach 2 of 5. You have {pots} pots, and 2:13 to paddle 442 m."
}

// Pushes off, and hurries on without steering until a pot breaks.
pub fn bump_once(tab: BrowserTab) {
  tab.click("Push off")
  pots = tab.count(css(".scene .pot"))
  tab.press_in("Hurry", "enter")
  while tab.count(css(".scene .pot")) == pots { wait(250ms) }
}

// This paddler has seen the map. She hurries down a reach of flood 7 to its landing, and steers
// around all but the first `bumps` reefs that are in her way.
pub fn paddle_reach(tab: BrowserTab, reach: Reach, bumps: Int = 0) {
  river = reach_river(7, reach)
  var lane: Lane = middle_lane, bumps_left = bumps
  tab.click("Push off")
  tab.key_down("up")
  for along in Set.of(river.hazards.map(hazard => hazard.along)) {
    while river.length - meters_left(tab) * meter < along - 20 * meter { wait(1s) }
    if river.currents.first_where(it => 0 < along - it.along < 36 * meter) is some(current) {
      lane = (lane + current.toward.sign).clamp(0, 4)
    }

    ahead = look(Position { along: along - 1, lane }, river.hazards, 1, is_behind: false)
    danger = ahead.most_urgent()?.danger else continue
    way = ahead.way_through() else lane
    if danger == :hippo {
      tab.key_down("down")
      wait(4s)
      tab.key_up("down")
    } else if way != lane and bumps_left > 0 {
      bumps_left -= 1
    } else {
      for _ in 0..(way - lane).abs() {
        tab.press(if way < lane { "left" } else { "right" })
      }
    }

    lane = way
  }

  while tab.count(css(".map")) == 0 { wait(2s) }
  tab.key_up("up")
}
