import ./scene/scene { Scene }
import ./voyage

view Page() {
  <main class="light at-{voyage.leg.name}">
    <Scene
      trip={voyage.trip}
      camera={voyage.camera}
      stroke={voyage.last_stroke}
      is_night={voyage.leg == :night}
    />
    if voyage.stage == :title { <button on.click={voyage.push_off()}>"Push off"</button> }
  </main>
}
