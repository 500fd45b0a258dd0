// What the keyboard does.
import widgets/shortcuts { Command }
import ./helm
import ./logbook
import ./recital
import ./rules/canoe { Pace }
import ./rules/controls { Control }
import ./rules/phrases { Beat }
import ./rules/river { Side }
import ./voyage

type Action = stroke(Side) | pause | resume | captions | tap(Beat)

const river_commands: List<Command<Action>> = [
  Command { id: :stroke(:left), label: "Stroke left", keys: "left" },
  Command { id: :stroke(:left), label: "Stroke left", keys: "a" },
  Command { id: :stroke(:right), label: "Stroke right", keys: "right" },
  Command { id: :stroke(:right), label: "Stroke right", keys: "d" },
  Command { id: :pause, label: "Pause", keys: "p" },
  Command { id: :captions, label: "Captions", keys: "c" },
]

const paused_commands: List<Command<Action>> = [
  Command { id: :resume, label: "Paddle on", keys: "p" },
]

const jetty_commands: List<Command<Action>> = [
  Command { id: :tap(:low), label: "Low drum", keys: "f" },
  Command { id: :tap(:high), label: "High drum", keys: "j" },
  Command { id: :captions, label: "Captions", keys: "c" },
]

var listener = shortcuts.Listener()

live commands: List<Command<Action>> = match voyage.stage {
  :jetty => jetty_commands
  :river => if voyage.is_paused { paused_commands } else { river_commands }
  else => []
}

table pace_of(key: Str) -> Pace? {
  "arrowup" or "w"   => :hurry
  "arrowdown" or "s" => :wait
  else               => none
}

pub fn press(event: KeyEvent) {
  if is_for_browser(event) { return }
  key = counts_as(event)
  if voyage.is_afloat and pace_of(key.lower_ascii()) is some(pace) {
    event.prevent_default()
    helm.hold(control_of(event), pace, is_repeat: event.repeat)
  }

  // The drums count in strokes, so a key that's held down is still just one.
  plain = KeyEvent { ..event, key, shift: false }
  if @listener.press(plain, @commands) is some(chosen) and not event.repeat { run(chosen) }
}

// Space holds a pace's button down while that has the focus.
pub fn press_on_button(event: KeyEvent, pace: Pace) {
  if event.key == " " and not is_for_browser(event) {
    helm.hold(control_of(event), pace, is_repeat: event.repeat)
  }
}

// A key that types one of A to Z is that letter. Any other is the letter in its place on a US
// keyboard, if there is one.
fn counts_as(event: KeyEvent) -> Text {
  if event.key.bytes is ['a'..='z' | 'A'..='Z'] { return event.key.lower_ascii() }
  event.code.strip_prefix("Key")?.lower_ascii() else event.key
}

fn is_for_browser(event: KeyEvent) -> Bool { event.ctrl or event.meta or event.alt }

// A Mac doesn't report a key that's let go while ⌘ is down, so none counts as held after that.
pub fn release(event: KeyEvent) {
  if event.key == "Meta" { helm.release_keys() }
  helm.release(control_of(event))
}

// What a key types can change while it's down, but its place can't. An on-screen key has no place.
fn control_of(event: KeyEvent) -> Control {
  :key(if event.code.is_empty() { event.key.lower_ascii() } else { event.code })
}

fn run(chosen: Action) {
  match chosen {
    :stroke(side) => voyage.stroke(side)
    :pause => voyage.pause()
    :resume => voyage.resume()
    :captions => logbook.toggle_captions()
    :tap(beat) => recital.tap(beat)
  }
}
