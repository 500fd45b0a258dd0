import test_tabs { wait }
import ./helpers { afloat, drumming_heard }
import ./sound/cues { Cue }
import ./sound/speaker { Speaker }
import ./sound/turns { Turns }

with test_tabs, Speaker = TimedSpeaker {}

// Notes when each drumbeat would be heard, and how long after it was cued, in milliseconds. A
// fake's clock keeps step with the page's only within one `wait`, so each test has just one.
type TimedSpeaker { beats_at: List<Int> = [], waits: List<Int> = [], turns: Turns = Turns() }

TimedSpeaker is Speaker {
  fn switch_on(self) -> Speaker.switch_on { :working }

  fn play(edit self, cue: Cue, delay_seconds: F64) {
    if cue.sound is not :low_drum | :high_drum { return }
    now = Clock.now().ms()
    wanted = now + (1000.0 * delay_seconds).round().to_int_clamped()
    start = @turns.book(wanted) else panic("a beat was left out")
    @beats_at.push(start)
    @waits.push(start - now)
  }

  fn set_river_loudness(self, _loudness: F64) {}
}

fn gaps(times: [Int]) -> List<Int> { List.filled_by(times.size - 1, n => times[n + 1] - times[n]) }

fn delays() -> List<F64> { Speaker.play.calls.map(call => call.args.delay_seconds) }

test "the drums keep exact time at any usual frame rate" {
  afloat().set_frame_rate(each(25, 30, 60, 144))
  wait(7s)

  // Three drums say "clear", and then two say "rock, right".
  expect gaps(Speaker.beats_at[..9]) == [200, 200, 400, 200, 200, 400, 200, 200]
  expect gaps(Speaker.beats_at[9..]) == [200, 200, 400, 200, 400, 200, 200, 400, 200]
  expect delays().all(seconds => 0.0 <= seconds < 0.041)
  expect Speaker.waits.all(ms => 0 <= ms < 41)
}

// At three frames a second or fewer, two beats can fall in one frame.
test "however slow the frames, the beats are heard in order, apart and soon" {
  set_time_limit(120s)
  rate = each(1..25)
  afloat().set_frame_rate(rate)
  wait(28s / min(rate, 4))
  expect drumming_heard() == "LHL".repeat(3) + "HLHHH".repeat(2)
  expect gaps(Speaker.beats_at).filter(gap => gap < 200) == []
  expect delays().all(seconds => 0.0 <= seconds < 0.041)
  expect Speaker.waits.all(ms => 0 <= ms < 300)
}
