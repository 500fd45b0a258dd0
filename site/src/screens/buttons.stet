// When each kind of button acts. A plain button waits for a click, but a browser makes no click for
// a finger while another is down, and this game is for two thumbs. So there are three more kinds.
//
// - A PressButton acts as it goes down, since the timing of a stroke or a drumbeat matters.
// - A TapButton acts as the finger lifts, so that one which slides off or scrolls does nothing.
// - A PaceButton acts for as long as it's held. It's also a switch, for those who can only click.
//
// A click may still follow the press, so each has its own way not to act twice.
import browser
import ../helm
import ../keys
import ../rules/canoe { Pace }

// A click that has a count follows a press, which has already acted. One with none is a key's.
pub view PressButton(on.press, children: view(), ...button) {
  <button
    on.pointerdown={if event.button == 0 { on.press() }}
    on.click={if event.click_count == 0 { on.press() }}
    ...
  >
    children()
  </button>
}

// The mouse and the keyboard click as usual. A finger's lifting cancels its click, which would act
// again, or land on what the tap has put in the button's place.
pub view TapButton(on.tap, children: view(), ...button) {
  var is_scrolling = false

  <button
    class="tap"
    on.click={on.tap()}
    on.touchstart={@is_scrolling = false}
    on.pointercancel={@is_scrolling = true}
    on.touchend={
      if not @is_scrolling and is_lifted_on_button(event.handle) {
        event.prevent_default()
        on.tap()
      }
    }
    ...
  >
    children()
  </button>
}

fn is_lifted_on_button(handle: EventHandle) -> Bool {
  lifting = browser.event_of(handle)?.as<TouchEvent>() else return false
  box = lifting.target?.as<Element>()?.get_bounding_client_rect() else return false
  lifting.changed_touches.any(finger => {
    box.left <= finger.client_x <= box.right and box.top <= finger.client_y <= box.bottom
  })
}

// A pointer or Space holds it, and any click but the one that ends such a hold switches it. It has
// to be inside a PaceArea.
pub view PaceButton(pace: Pace, children: view(), ...button) {
  <button
    aria-pressed={helm.pace == pace}
    on.pointerdown={helm.hold(:pointer(event.id), pace)}
    on.pointerup={helm.release(:pointer(event.id))}
    on.pointerleave={helm.release(:pointer(event.id))}
    on.pointercancel={helm.release(:pointer(event.id))}
    on.keydown={keys.press_on_button(event, pace)}
    on.keyup={if event.key == " " or event.code == "Space" { expect_click() }}
    on.click={if not expect_click.running { helm.switch(pace) }}
    on.contextmenu={event.prevent_default()}
    ...
  >
    children()
  </button>
}

// A phone may give a PaceButton the click of a finger that only came near it. So a click is
// expected after a pointer is let go anywhere in here, until one comes or Enter is about to make
// its own.
pub view PaceArea(children: view(), ...div) {
  <div
    role="presentation"
    on.pointerup={if event.button == 0 { expect_click() }}
    on.keydown={if event.key == "Enter" { expect_click.stop() }}
    on.click={expect_click.stop()}
    ...
  >
    children()
  </div>
}

// While this runs, a click is taken to be the end of a hold. A click's count can't tell, as it does
// for a PressButton, since Space gives none and a screen reader may give one.
action expect_click() {
  restart if running

  await sleep(500ms)
}
