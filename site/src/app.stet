import ./keys
import ./scene/scene { Scene }
import ./screens/paddling { Paddling }
import ./sound/speaker { Speaker, WebSpeaker }
import ./voyage

with Speaker = WebSpeaker {}

view Page() {
  <main
    class="light at-{voyage.leg.name}"
    on.keydown={keys.press(event)}
    on.keyup={keys.release(event)}
  >
    <Scene
      trip={voyage.trip}
      camera={voyage.camera}
      stroke={voyage.last_stroke}
      is_night={voyage.leg == :night}
    />
    match voyage.stage {
      :title => <button on.click={voyage.push_off()}>"Push off"</button>
      :river => <Paddling/>
      :landing => <h1>{voyage.leg.landing}</h1>
    }
  </main>
}
