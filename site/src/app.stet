import ./keys
import ./scene/scene { Scene }
import ./screens/jetty { Jetty }
import ./screens/landing { Landing }
import ./screens/paddling { Paddling }
import ./screens/title { Title }
import ./sound/speaker { Speaker, WebSpeaker }
import ./voyage

with Speaker = WebSpeaker {}

view Page() {
  <main
    class="light at-{voyage.leg.name}"
    on.keydown={keys.press(event)}
    on.keyup={keys.release(event)}
  >
    <Scene
      trip={voyage.trip}
      camera={voyage.camera}
      stroke={voyage.last_stroke}
      is_night={voyage.leg == :night}
    />
    match voyage.stage {
      :title => <Title/>
      :jetty => <Jetty leg={voyage.leg}/>
      :river => <Paddling/>
      :landing => <Landing leg={voyage.leg} trip={voyage.trip}/>
    }
  </main>
}
