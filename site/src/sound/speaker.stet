// Plays cues through the browser's Web Audio. It's a port, so that tests can hear what's played.
import browser
import tasks
import ./cues { Cue, lookout_call }
import ./synth { Sound }
import ./turns { Turns }

pub port Speaker {
  switch_on() within forever -> working | no_sound
  play(cue: Cue, delay_seconds: F64)
  set_river_loudness(loudness: F64)
}

pub data WebSpeaker {}

pub WebSpeaker is Speaker {
  fn switch_on(self) -> Speaker.switch_on {
    await attempt(() => _ = wake())
    if speaker.mixer is none { :no_sound } else { :working }
  }

  fn play(self, cue: Cue, delay_seconds: F64) { sound_cue(cue, delay_seconds) }

  fn set_river_loudness(self, loudness: F64) { sound_river(loudness) }
}

var mixer: Mixer? = none
var is_mixer_broken = false
var drum_turns = Turns()

// All use of Web Audio goes through here. A call that the browser refuses is a panic, which would
// otherwise end the caller too, and that may be the trip's clock.
fn attempt(work: concurrent fn()) {
  await tasks.isolated(() => work()) catch _ { @is_mixer_broken = @mixer is none }
}

action sound_cue(cue: Cue, delay_seconds: F64) {
  overlap if running

  await attempt(() => if wake() is some(awake) { awake.play(cue, delay_seconds) })
}

action sound_river(loudness: F64) {
  overlap if running

  await attempt(() => {
    awake = (if loudness > 0.0 { wake() } else { @mixer }) else return
    awake.river.gain.set_target_at_time(loudness, awake.context.current_time, 0.3)
  })
}

// A browser allows sound only after a click or a key, so nothing is set up until it's needed. A
// context that's refused is asked for again, but a mixer is too slow to build for each cue.
fn wake() -> Mixer? {
  if @mixer is none and not @is_mixer_broken and window.supports("AudioContext") {
    context = AudioContext() catch _ { return none }
    @mixer = Mixer(context)
  }

  if @mixer is some(mixer) and mixer.context.state != :running { resume(mixer.context) }
  @mixer
}

// A touch allows sound only as the finger lifts, which is after a drum or a paddle has asked for
// it.
task wake_after_touch {
  run while @mixer is not none

  loop {
    await Window.wait_for(["pointerup"])
    await attempt(() => _ = wake())
  }
}

// A phone suspends sound for a call or a locked screen. If this is refused, the next cue asks
// again.
action resume(context: AudioContext) {
  restart if running

  await context.resume() catch _ { return }
}

type Mixer {
  context: AudioContext,
  buffers: List<AudioBuffer>,
  output: AudioNode,
  echo: AudioNode,
  river: GainNode,
}

fn Mixer.new(context: AudioContext) -> Mixer {
  buffers = Sound.all.map(sound => buffer_of([synth.samples(sound)], synth.sample_rate))
  output = DynamicsCompressorNode(context, threshold: -6, knee: 6)
  output.connect(context.destination)

  rate = context.sample_rate
  echo = ConvolverNode(context, buffer: buffer_of([synth.echo(rate, 1), synth.echo(rate, 2)], rate))
  echo.connect(output)

  water = AudioBufferSourceNode(context, buffer: buffers[Int(Sound.river)], loop_value: true)
  river = GainNode(context, gain: 0)
  chain([water, river, output])
  water.start()
  Mixer { context, buffers, output, echo, river }
}

fn Mixer.play(self, cue: Cue, delay_seconds: F64) {
  start = start_of(cue, @context.current_time + delay_seconds) else return
  @play_at(cue, start)
  if cue.has_call { @play_at(lookout_call, start) }
}

fn Mixer.play_at(self, cue: Cue, start_seconds: F64) {
  source =
    AudioBufferSourceNode(@context, buffer: @buffers[Int(cue.sound)], playback_rate: cue.tuning)
  muffle =
    BiquadFilterNode(@context, type: :lowpass, frequency: 9000.0 * (-3.2 * cue.remoteness).exp())
  panner = StereoPannerNode(@context, pan: cue.pan)
  chain([source, muffle, GainNode(@context, gain: cue.loudness), panner, @output])
  chain([panner, GainNode(@context, gain: 0.25 + 1.5 * cue.remoteness), @echo])
  source.start(start_seconds)
}

// This goes by the speaker's own clock. A frame's time is out of date if the browser has been busy.
fn start_of(cue: Cue, wanted_seconds: F64) -> F64? {
  if not cue.waits_its_turn { return wanted_seconds }
  F64(try @drum_turns.book((1000.0 * wanted_seconds).ceil().to_int_clamped())) / 1000.0
}

fn chain(nodes: [AudioNode]) {
  for n in 1..nodes.size { nodes[n - 1].connect(nodes[n]) }
}

fn buffer_of(channels: [List<F32>], rate: F64) -> AudioBuffer {
  buffer =
    AudioBuffer(length: channels[0].size, number_of_channels: channels.size, sample_rate: rate)
  for number, samples in channels { buffer.copy_to_channel(samples, number) }
  buffer
}
