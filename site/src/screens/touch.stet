// A browser makes no click for a finger while another is down, and this game is for two thumbs.
import browser

// Whether a pinch has zoomed the page in, as of the last finger to lift.
pub var is_zoomed = false

pub fn note_zoom() { @is_zoomed = (window.visual_viewport?.scale else 1.0) > 1.01 }

// A finger's tap acts as it lifts. That cancels any click, which would act again, or land on what
// the tap has put in the button's place.
pub view TapButton(on.tap, children: view(), ...button) {
  var is_scrolling = false

  <button
    class="tap"
    on.click={on.tap()}
    on.touchstart={@is_scrolling = false}
    on.pointercancel={@is_scrolling = true}
    on.touchend={
      if not @is_scrolling and is_lifted_on_button(event.handle) {
        event.prevent_default()
        on.tap()
      }
    }
    ...
  >
    children()
  </button>
}

fn is_lifted_on_button(handle: EventHandle) -> Bool {
  lifting = browser.event_of(handle)?.as<TouchEvent>() else return false
  box = lifting.target?.as<Element>()?.get_bounding_client_rect() else return false
  lifting.changed_touches.any(finger => {
    box.left <= finger.client_x <= box.right and box.top <= finger.client_y <= box.bottom
  })
}
