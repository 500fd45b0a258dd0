// Whether a pinch has zoomed the page in, as of the last finger to lift. paddling.css lets fingers
// move or zoom the river only while it has.
import browser

pub var is_zoomed = false

pub fn note_zoom() { @is_zoomed = (window.visual_viewport?.scale else 1.0) > 1.01 }
