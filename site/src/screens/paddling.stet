// What's laid over the scene while the canoe is on the river.
import icons { Icon }
import widgets/dialog
import ../boat
import ../keys
import ../logbook
import ../notices
import ../rules/hazards { meter }
import ../rules/phrases { beats_of }
import ../voyage
import ../wording { clock, reach_title }
import ./buttons { PaceArea, PaceButton, PressButton, TapButton }
import ./captions { Captions, CaptionsButton }
import ./notation { Beats }
import ./pinch
import ./unsaved { Unsaved }

pub view Paddling() {
  live phrases = voyage.course.phrases()

  <PaceArea class="paddling" class.zoomed={pinch.is_zoomed} tabindex="-1" autofocus>
    <header>
      <Progress/>
      <CaptionsButton/>
      <TapButton aria-label="Pause" on.tap={voyage.pause()}>
        <Icon name={icons.pause}/><span>"Pause"</span>
      </TapButton>
    </header>
    <ul class="reminder" aria-label="Phrases">
      for phrase in @phrases {
        <li>{phrase.name} <Beats beats={beats_of(phrase)}/></li>
      }
    </ul>
    if logbook.shows_captions { <Captions trip={boat.trip}/> }
    <p class="notice" role="status">
      if not notices.notice.is_empty() { <span>{notices.notice}</span> }
    </p>
    <footer>
      <PressButton class="control" on.press={voyage.stroke(:left)}>
        <Icon name={icons.arrow_left}/>"Left"
      </PressButton>
      <PressButton class="control" on.press={voyage.stroke(:right)}>
        <Icon name={icons.arrow_right}/>"Right"
      </PressButton>
      <PaceButton class="control" pace={:wait}><Icon name={icons.arrow_down}/>"Wait"</PaceButton>
      <PaceButton class="control" pace={:hurry}><Icon name={icons.arrow_up}/>"Hurry"</PaceButton>
    </footer>
    if voyage.is_paused { <Paused/> }
  </PaceArea>
}

view Progress() {
  live meters_left = max(0, boat.trip.river.length - boat.trip.canoe.along).ceil_div(meter)

  (title, time): (Text, Text) = match voyage.course {
    :leg(leg, _) => (leg.title, clock(boat.trip.seconds()))
    :flood(run) => (reach_title(run.reach()), "{clock(boat.trip.seconds_left())} left")
  }

  <div class="progress">
    <h1>{title}</h1>
    <progress
      aria-label="Distance paddled"
      max={boat.trip.river.length}
      value={boat.trip.canoe.along}
    ></progress>
    <p>"{@meters_left} m to go · {boat.trip.pots().with_noun("pot", "pots")} · {time}"</p>
  </div>
}

// A key that's pressed in a dialog never reaches the page's own handler.
view Paused() {
  <dialog.Dialog aria-label="Paused" on.close={voyage.resume()} on.keydown={keys.press(event)}>
    <h2>"The river waits"</h2>
    <p>"Tap left or right for one stroke. Hold up to hurry, or down to wait."</p>
    if voyage.course.has_ended() {
      <p>"You have no pots left, so turning back ends the run."</p>
    }
    <Unsaved/>
    <footer class="choices">
      <TapButton on.tap={voyage.start_over()}>"Back to the jetty"</TapButton>
      <TapButton class="primary" autofocus on.tap={voyage.resume()}>"Paddle on"</TapButton>
    </footer>
  </dialog.Dialog>
}
