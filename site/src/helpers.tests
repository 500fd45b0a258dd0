import test_tabs { BrowserTab, css, open_tab }
import ./sound/cues { Cue }
import ./sound/speaker { Speaker }

// River 0 of the first leg has reefs at 50, 90, 130, 170 and 210 meters.
pub fn afloat() -> BrowserTab {
  tab = open_tab("/?leg=dawn&river=0")
  tab.set_frame_rate(10)
  tab.click("Push off")
  tab
}

pub fn meters_left(tab: BrowserTab) -> Int {
  tab.texts(css(".progress p"))[0].cut(' ').0.to_int() else panic("no distance is shown")
}

pub data SilentSpeaker {}

pub SilentSpeaker is Speaker {
  fn play(self, _cue: Cue, _delay_seconds: F64) {}
  fn set_river_loudness(self, _loudness: F64) {}
}

pub fn drum_cues() -> List<Cue> {
  Speaker.play.calls.map(call => call.args.cue).filter(cue => cue.sound is :low_drum | :high_drum)
}

// All the drumming so far, with H for a high beat and L for a low one.
pub fn drumming_heard() -> Text {
  drum_cues().map(cue => if cue.sound == :high_drum { "H" } else { "L" }).join("")
}
