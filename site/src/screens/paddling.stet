// What's laid over the scene while the canoe is on the river.
import icons { Icon }
import widgets/dialog
import ../boat
import ../helm
import ../keys
import ../logbook
import ../notices
import ../rules/canoe { Pace }
import ../rules/hazards { meter }
import ../rules/phrases { beats_of }
import ../rules/river { Side }
import ../voyage
import ../wording { clock, reach_title }
import ./captions { Captions, CaptionsButton }
import ./notation { Beats }
import ./touch { TapButton }
import ./unsaved { Unsaved }

// Letting go of a pointer or of Space usually makes a click, which mustn't switch a pace. A click's
// count doesn't tell those apart, since Space gives none and a screen reader may give one.
action expect_click() {
  restart if running

  await sleep(500ms)
}

// A phone may give a button the click of a finger that only came near, so any pointer counts.
pub view Paddling() {
  live phrases = voyage.course.phrases()

  <div
    class="paddling"
    class.zoomed={touch.is_zoomed}
    role="presentation"
    tabindex="-1"
    autofocus
    on.pointerup={if event.button == 0 { expect_click() }}
    on.keydown={if event.key == "Enter" { expect_click.stop() }}
    on.click={expect_click.stop()}
  >
    <header>
      <Progress/>
      <CaptionsButton/>
      <TapButton aria-label="Pause" on.tap={voyage.pause()}>
        <Icon name={icons.pause}/><span>"Pause"</span>
      </TapButton>
    </header>
    <ul class="reminder" aria-label="Phrases">
      for phrase in @phrases {
        <li>{phrase.name} <Beats beats={beats_of(phrase)}/></li>
      }
    </ul>
    if logbook.shows_captions { <Captions trip={boat.trip}/> }
    <p class="notice" role="status">
      if not notices.notice.is_empty() { <span>{notices.notice}</span> }
    </p>
    <footer>
      <StrokeButton side={:left}><Icon name={icons.arrow_left}/>"Left"</StrokeButton>
      <StrokeButton side={:right}><Icon name={icons.arrow_right}/>"Right"</StrokeButton>
      <PaceButton pace={:wait}><Icon name={icons.arrow_down}/>"Wait"</PaceButton>
      <PaceButton pace={:hurry}><Icon name={icons.arrow_up}/>"Hurry"</PaceButton>
    </footer>
    if voyage.is_paused { <Paused/> }
  </div>
}

view Progress() {
  live meters_left = max(0, boat.trip.river.length - boat.trip.canoe.along).ceil_div(meter)

  (title, time): (Text, Text) = match voyage.course {
    :leg(leg, _) => (leg.title, clock(boat.trip.seconds()))
    :flood(run) => (reach_title(run.reach()), "{clock(boat.trip.seconds_left())} left")
  }

  <div class="progress">
    <h1>{title}</h1>
    <progress
      aria-label="Distance paddled"
      max={boat.trip.river.length}
      value={boat.trip.canoe.along}
    ></progress>
    <p>"{@meters_left} m to go · {boat.trip.pots().with_noun("pot", "pots")} · {time}"</p>
  </div>
}

// A finger makes no click while another is down, so this acts on the press. A click with no count
// comes from the keyboard.
view StrokeButton(side: Side, children: view()) {
  <button
    class="control"
    on.pointerdown={if event.button == 0 { voyage.stroke(side) }}
    on.click={if event.click_count == 0 { voyage.stroke(side) }}
  >
    children()
  </button>
}

view PaceButton(pace: Pace, children: view()) {
  <button
    class="control"
    aria-pressed={helm.pace == pace}
    on.pointerdown={helm.hold(:pointer(event.id), pace)}
    on.pointerup={helm.release(:pointer(event.id))}
    on.pointerleave={helm.release(:pointer(event.id))}
    on.pointercancel={helm.release(:pointer(event.id))}
    on.keydown={keys.press_on_button(event, pace)}
    on.keyup={if event.key == " " or event.code == "Space" { expect_click() }}
    on.click={if not expect_click.running { helm.switch(pace) }}
    on.contextmenu={event.prevent_default()}
  >
    children()
  </button>
}

// A key that's pressed in a dialog never reaches the page's own handler.
view Paused() {
  <dialog.Dialog aria-label="Paused" on.close={voyage.resume()} on.keydown={keys.press(event)}>
    <h2>"The river waits"</h2>
    <p>"Tap left or right for one stroke. Hold up to hurry, or down to wait."</p>
    if voyage.course.has_ended() {
      <p>"You have no pots left, so turning back ends the run."</p>
    }
    <Unsaved/>
    <footer class="choices">
      <TapButton on.tap={voyage.start_over()}>"Back to the jetty"</TapButton>
      <TapButton class="primary" autofocus on.tap={voyage.resume()}>"Paddle on"</TapButton>
    </footer>
  </dialog.Dialog>
}
