import test_tabs { css, open_tab, wait }
import ../helpers { SilentSpeaker, afloat, drum_cues, drumming_heard, meters_left }

with test_tabs

test "the browser's own audio takes every cue of the first seconds" {
  set_time_limit(120s)
  tab = afloat()
  tab.press("left")
  wait(2s)
  expect meters_left(tab) == 234
}

test "the same beats come from bank to bank, louder each time" with Speaker = SilentSpeaker {} {
  _ = afloat()
  wait(3s)
  expect drumming_heard() == "LHL" + "LHL" + "LHL"
  cues = drum_cues()
  expect cues[0].loudness < cues[3].loudness < cues[6].loudness
  expect cues[0].pan < 0.0 and cues[3].pan > 0.0 and cues[6].pan < 0.0
  wait(4s)
  expect drumming_heard()[9..] == "HLHHH" + "HLHHH"
}

test "only the lookout calls, with her first beat, and a pause doesn't make her call again"
    with Speaker = SilentSpeaker {} {
  tab = afloat()
  wait(600ms)
  for _ in 0..2 { tab.press("p") }
  wait(6400ms)
  marks = drum_cues().map(cue => if cue.has_call { "!" } else { "." }).join("")
  expect marks == "!.." + "..." + "..." + "!...." + "....."
}

test "a pause silences the drums and the river, and loses no beat" with Speaker = SilentSpeaker {} {
  tab = afloat()
  wait(1500ms)
  expect Speaker.set_river_loudness.calls.last() is some(call) and call.args.loudness > 0.0
  tab.click("Pause")
  before = drumming_heard()
  wait(5s)
  expect drumming_heard() == before
  expect Speaker.set_river_loudness.calls.last()?.args.loudness == 0.0
  tab.click("Paddle on")
  wait(1500ms)
  expect drumming_heard() == "LHL" + "LHL" + "LHL"
}

test "the lack of sound is announced on each pushing off, and not after a pause"
    with Speaker = SilentSpeaker {} {
  Speaker.switch_on.answer_next(:no_sound)
  tab = afloat()
  expect tab.texts(css(".notice span")) == ["There's no sound here. Switch captions on."]
  wait(3s)
  Speaker.switch_on.answer_next(:no_sound)
  tab.click("Pause")
  tab.click("Paddle on")
  expect tab.texts(css(".notice span")) == []
  tab.click("Pause")
  tab.click("Back to the jetty")
  tab.click("Push off")
  expect tab.texts(css(".notice span")) == ["There's no sound here. Switch captions on."]
}

// This needs the real speaker, since a page that's being reloaded can't reach a test's fake one.
test "clicking about at random breaks nothing" {
  set_time_limit(180s)
  tab = open_tab("/")
  tab.set_frame_rate(4)
  tab.run_random_steps(60)
  expect tab.count(css("h1")) == 1
}
