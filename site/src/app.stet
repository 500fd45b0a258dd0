import ./keys
import ./scene/scene { Scene }
import ./screens/ending { Ending }
import ./screens/jetty { Jetty, ReachJetty }
import ./screens/landing { Landing, ReachLanding }
import ./screens/paddling { Paddling }
import ./screens/title { Title }
import ./screens/touch
import ./sound/speaker { Speaker, WebSpeaker }
import ./voyage

with Speaker = WebSpeaker {}

view Page() {
  <main
    class={if voyage.run is none { "light at-{voyage.leg.name}" } else { "light at-flood" }}
    on.keydown={keys.press(event)}
    on.keyup={keys.release(event)}
    on.touchend={touch.note_zoom()}
  >
    <Scene
      trip={voyage.trip}
      camera={voyage.camera}
      stroke={voyage.last_stroke}
      is_night={voyage.is_night}
      is_at_sea={voyage.is_at_sea}
    />
    match voyage.stage {
      :title => <Title/>
      :jetty => if voyage.run is some(run) {
        <ReachJetty run={run} trip={voyage.trip}/>
      } else {
        <Jetty leg={voyage.leg}/>
      }
      :river => <Paddling/>
      :landing => if voyage.run is some(run) {
        <ReachLanding run={run} trip={voyage.trip}/>
      } else {
        <Landing leg={voyage.leg} trip={voyage.trip}/>
      }
      :ending => if voyage.run is some(run) { <Ending run={run} trip={voyage.trip}/> }
    }
  </main>
}
