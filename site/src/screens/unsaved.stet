// Tells of a save that the browser refused, on any screen where the canoe isn't moving.
import ../logbook

pub view Unsaved() {
  if logbook.has_unsaved_changes {
    <p role="alert">"Your changes couldn't be saved on this device."</p>
  }
}
