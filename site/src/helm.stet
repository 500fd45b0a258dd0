// The keys and buttons that are held or switched on, and the pace that they ask for.
import ./rules/canoe { Pace }
import ./rules/controls { Control, Controls }

var controls = Controls()

pub live pace = @controls.pace()

pub fn hold(control: Control, wanted: Pace, is_repeat: Bool = false) {
  @controls.hold(control, wanted, is_repeat)
}

pub fn release(control: Control) { @controls.release(control) }

pub fn release_keys() { @controls.release_keys() }

pub fn switch(wanted: Pace) { @controls.switch(wanted) }

// Ends every hold, and switches both paces off.
pub fn let_go() { @controls = Controls() }
