// The first screen, with a choice of legs.
import ../rules/legs { Leg }
import ../voyage

pub view Title() {
  <div class="title">
    <hgroup>
      <h1>"The Drums Say Left"</h1>
      <p>
        "You can't see through the fog. The drummers on the banks can see you, or at least where you were a few moments ago."
      </p>
    </hgroup>
    <button class="primary start" autofocus on.click={voyage.choose(:dawn)}>
      "Learn the drums"
    </button>
    <small>"Best with sound on. There are captions too."</small>
    <nav aria-label="Legs of the river">
      for leg in Leg.all {
        <button class="plain" aria-label={leg.title} on.click={voyage.choose(leg)}>
          <span class="hour at-{leg.name}">{leg.name}</span>
          <b>{leg.title}</b>
        </button>
      }
    </nav>
  </div>
}
