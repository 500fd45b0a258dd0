import ./boat
import ./keys
import ./scene/scene { Scene }
import ./screens/ending { Ending }
import ./screens/jetty { Jetty, ReachJetty }
import ./screens/landing { Landing, ReachLanding }
import ./screens/paddling { Paddling }
import ./screens/pinch
import ./screens/title { Title }
import ./sound/speaker { Speaker, WebSpeaker }
import ./voyage

// These have only tasks, which start with the page.
import ./other_tabs
import ./ambience
import ./clock

with Speaker = WebSpeaker {}

view Page() {
  <main
    class={if voyage.course is :leg(leg, _) { "light at-{leg.name}" } else { "light at-flood" }}
    on.keydown={keys.press(event)}
    on.keyup={keys.release(event)}
    on.touchend={pinch.note_zoom()}
  >
    <Scene
      trip={boat.trip}
      camera={boat.camera}
      stroke={boat.last_stroke}
      is_night={voyage.course.is_at_night()}
      is_at_sea={voyage.course.has_reached_sea()}
    />
    match (voyage.stage, voyage.course) {
      (:title, _) => <Title/>
      (:river, _) => <Paddling/>
      (:jetty, :leg(leg, _)) => <Jetty leg={leg}/>
      (:landing, :leg(leg, _)) => <Landing leg={leg} trip={boat.trip}/>
      (:jetty, :flood(run)) => <ReachJetty run={run} trip={boat.trip}/>
      (:landing, :flood(run)) => <ReachLanding run={run} trip={boat.trip}/>
      (:ending, :flood(run)) => <Ending run={run} trip={boat.trip}/>
      (:ending, :leg(_, _)) => {}
    }
  </main>
}
