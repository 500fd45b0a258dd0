// What the keyboard does.
import widgets/shortcuts { Command }
import ./logbook
import ./recital
import ./rules/canoe { Pace }
import ./rules/phrases { Beat }
import ./rules/river { Side }
import ./voyage

type Action = stroke(Side) | pause | captions | tap(Beat)

const river_commands: List<Command<Action>> = [
  Command { id: :stroke(:left), label: "Stroke left", keys: "left" },
  Command { id: :stroke(:left), label: "Stroke left", keys: "a" },
  Command { id: :stroke(:right), label: "Stroke right", keys: "right" },
  Command { id: :stroke(:right), label: "Stroke right", keys: "d" },
  Command { id: :pause, label: "Pause", keys: "p" },
  Command { id: :captions, label: "Captions", keys: "c" },
]

const jetty_commands: List<Command<Action>> = [
  Command { id: :tap(:low), label: "Low drum", keys: "f" },
  Command { id: :tap(:high), label: "High drum", keys: "j" },
  Command { id: :captions, label: "Captions", keys: "c" },
]

var listener = shortcuts.Listener()

live commands: List<Command<Action>> = match voyage.stage {
  :jetty => jetty_commands
  :river if voyage.is_afloat => river_commands
  else => []
}

table pace_of(key: Str) -> Pace? {
  "arrowup" or "w"   => :hurry
  "arrowdown" or "s" => :wait
  else               => none
}

pub fn press(event: KeyEvent) {
  if event.ctrl or event.meta or event.alt { return }
  key = event.key.lower_ascii()
  if voyage.is_afloat and pace_of(key) is some(pace) {
    event.prevent_default()
    voyage.hold(key, pace)
  }

  // The drums count in strokes, so a key that's held down is still just one.
  if @listener.press(event, @commands) is some(chosen) and not event.repeat { run(chosen) }
}

pub fn release(event: KeyEvent) { voyage.release(event.key.lower_ascii()) }

fn run(chosen: Action) {
  match chosen {
    :stroke(side) => voyage.stroke(side)
    :pause => voyage.pause()
    :captions => logbook.toggle_captions()
    :tap(beat) => recital.tap(beat)
  }
}
