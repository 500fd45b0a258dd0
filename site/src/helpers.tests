import test_tabs { BrowserTab, css, open_tab, wait }
import ./rules/legs { Leg }
import ./sound/cues { Cue }
import ./sound/speaker { Speaker }

// River 0 of the first leg has reefs at 50, 90, 130, 170 and 210 meters.
pub fn afloat() -> BrowserTab {
  tab = open_tab("/?leg=dawn&river=0")
  tab.set_frame_rate(10)
  tab.click("Push off")
  tab
}

pub fn meters_left(tab: BrowserTab) -> Int {
  tab.texts(css(".progress p"))[0].cut(' ').0.to_int() else panic("no distance is shown")
}

pub data SilentSpeaker {}

pub SilentSpeaker is Speaker {
  fn switch_on(self) -> Speaker.switch_on { :working }
  fn play(self, _cue: Cue, _delay_seconds: F64) {}
  fn set_river_loudness(self, _loudness: F64) {}
}

pub fn drum_cues() -> List<Cue> {
  Speaker.play.calls.map(call => call.args.cue).filter(cue => cue.sound is :low_drum | :high_drum)
}

// All the drumming so far, with H for a high beat and L for a low one.
pub fn drumming_heard() -> Text {
  drum_cues().map(cue => if cue.sound == :high_drum { "H" } else { "L" }).join("")
}

// Turns "high low" into "HL".
pub fn in_letters(beats: Str) -> Text {
  beats.replace("high", "H").replace("low", "L").replace(" ", "")
}

// This paddler takes the first warning before it has fully arrived, and then does nothing more. She
// hits the other four reefs, in lanes 3, 4, 3 and 2, and ends in lane 1.
pub fn landed() -> BrowserTab {
  tab = afloat()
  tab.set_frame_rate(4)
  wait(5500ms)
  tab.press("right")
  wait(65s)
  tab
}

// This paddler never steers. River 5 of the night leg then has 29 messages.
pub fn drifted_down(leg: Leg) -> BrowserTab {
  tab = open_tab("/?leg={leg.name}&river=5")
  tab.set_frame_rate(4)
  tab.click("Push off")
  while tab.count(css(".map")) == 0 { wait(10s) }
  tab
}

// The beats that are drawn in an element, such as "HLH LL". A space is a gap at least a beat wide,
// and a ? is one that's neither that nor under a third of it.
pub fn beats_drawn(tab: BrowserTab, selector: Str) -> Text {
  letters = in_letters(tab.name_of(css("{selector} .beats")))
  boxes = tab.bounding_boxes(css("{selector} .beats i"))
  var drawn = ""
  for n, box in boxes {
    gap = if n == 0 { 0.0 } else { box.x - boxes[n - 1].x - boxes[n - 1].width }
    if gap > box.width / 3.0 {
      drawn.add(if gap >= box.width { " " } else { "?" })
    }

    drawn.add(letters[n..n + 1])
  }

  drawn
}
