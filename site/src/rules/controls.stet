// Which pace the paddler is asking for, by holding a control down or by switching it on.
import ./canoe { Pace }

// A key is known by its place on the keyboard, and a finger or the mouse by its pointer's id.
pub type Control = key(Text) | pointer(Int)

pub data Hold { control: Control, pace: Pace }

pub type Controls { pub readonly held: List<Hold> = [], pub readonly switched_on: Pace? = none }

pub fn Controls.new() -> Controls {
  claim result.held == [] and result.switched_on is none

  Controls {}
}

pub fn Controls.pace(self) -> Pace {
  // The canoe hurries or waits only while a control is held for that, or it's switched on.
  claim result == :drift or @switched_on == result or @held.any(hold => hold.pace == result)

  // The latest wins. A switch that's on is later than any hold, which would have switched it off.
  claim if @switched_on is some(wanted) { result == wanted }
  claim if @switched_on is none and @held.last() is some(hold) { result == hold.pace }

  @switched_on else @held.last()?.pace else Pace.drift
}

// The holds are kept in the order that they began. A key that went down in a pause, or before the
// river, is first heard of by a repeat, and so began before the rest.
pub fn Controls.hold(edit self, control: Control, pace: Pace, is_repeat: Bool) {
  spec was_held = (old @held).any(hold => hold.control == control)
  claim @switched_on == if was_held { old @switched_on } else { none }
  claim @held
    == if was_held {
      old @held
    } else if is_repeat {
      [Hold { control, pace }] + old @held
    } else {
      old @held + [Hold { control, pace }]
    }

  // A new press sets the pace, and a control that's already down never takes it from another.
  claim if not was_held and not is_repeat { @pace() == pace }
  claim if was_held { @pace() == old @pace() }
  claim if is_repeat and old @held != [] { @held.last() == (old @held).last() }

  if @held.any(hold => hold.control == control) { return }
  @switched_on = none
  if is_repeat {
    @held.insert(0, Hold { control, pace })
  } else {
    @held.push(Hold { control, pace })
  }
}

// Letting go ends that hold and no other, and switches nothing.
pub fn Controls.release(edit self, control: Control) {
  claim @held == (old @held).filter(hold => hold.control != control)
  claim @switched_on == old @switched_on

  @held.retain(hold => hold.control != control)
}

pub fn Controls.release_keys(edit self) {
  claim @held == (old @held).filter(hold => hold.control is :pointer(_))
  claim @switched_on == old @switched_on

  @held.retain(hold => hold.control is :pointer(_))
}

pub fn Controls.switch(edit self, pace: Pace) {
  claim if old @switched_on == pace { @switched_on is none } else { @switched_on == pace }
  claim @held == old @held

  @switched_on = if @switched_on == pace { none } else { pace }
}
