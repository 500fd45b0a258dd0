// The lesson before a leg, or a reach of the flood.
import icons { Icon }
import widgets/shortcuts { KeyCaps }
import ../logbook
import ../recital
import ../rules/crest { seconds_allowed }
import ../rules/hazards { meter }
import ../rules/legs { Leg, new_phrases }
import ../rules/phrases { Phrase, beats_of }
import ../rules/run { Run }
import ../rules/trip { Trip }
import ../voyage
import ../wording { clock, reach_title }
import ./captions { CaptionsButton }
import ./notation { Beats }
import ./practice { Practice }
import ./unsaved { Unsaved }

table advice(leg: Leg) -> Str {
  :dawn  => "A lookout names the danger, then tells you what to do. Her news is passed from drum to drum, so you'll hear it more than once, louder each time. Act on it just once."
  :noon  => "Crocodiles live here, and they catch anything that drifts. Ease off once you're past, or you'll outrun the next warning."
  :dusk  => "Hippos won't be rushed. And mind the cross-currents: advice counts from where she saw you, so if the water moves you while her news is on its way, take that stroke back."
  :night => "You know every phrase now, but few lookouts are awake. Their news is as old as the call that starts it, one stroke on a bell. Remember where you were when you heard that."
}

pub view Jetty(leg: Leg) {
  <article class="sheet">
    <header>
      <p class="kicker">"Take five pots of honey to {leg.landing}"</p>
      <h1 tabindex="-1" autofocus>{leg.title}</h1>
      <p class="advice">{advice(leg)}</p>
    </header>
    <Lesson phrases={leg.phrases()} new={if leg == :dawn { [] } else { new_phrases(leg) }}/>
  </article>
}

pub view ReachJetty(run: Run, trip: Trip) {
  <article class="sheet">
    <header>
      <p class="kicker">"The Flood · number {run.flood}"</p>
      <h1 tabindex="-1" autofocus>{reach_title(run.reach())}</h1>
      <p class="advice">
        "You have " <b>{run.pots.with_noun("pot", "pots")}</b> ", and "
        <b>{clock(seconds_allowed(trip.river))}</b> " to paddle {trip.river.length / meter} m."
        if run.has_met_crest {
          " The crest has had its pot on this reach, and takes no other."
        }
      </p>
      if logbook.ledger.unfinished() is some(kept) and kept.flood != run.flood {
        <p class="warning-note">"Pushing off gives up your run of flood {kept.flood}."</p>
      }
    </header>
    if run.reach() == 1 { <FloodRules/> }
    <Lesson phrases={Phrase.all} new={[]} is_flood={true}/>
  </article>
}

view FloodRules() {
  <ul class="rules" aria-label="The flood's rules">
    <li>
      <b>"Five pots for five reaches."</b>
      " Land the last with a pot to reach the sea. A lost pot stays lost, even if you turn back."
    </li>
    <li>
      <b>"The rocks are under water."</b>
      " You won't see one until you're on it, so you have only the drums to go by."
    </li>
    <li>
      <b>"News goes stale."</b>
      " Act once on each message, counting from where you were at the lookout's call. If a current moves you, take that stroke back."
    </li>
    <li>
      <b>"The crest is behind you."</b>
      " If the time runs out before you land, it takes one pot, once a reach. The drums say “hurry” when drifting won't get you there in time. Speed leaves less time to steer, so ease off at the lookout's next call. A pause stops the clock."
    </li>
  </ul>
}

view Lesson(phrases: List<Phrase>, new: List<Phrase>, is_flood: Bool = false) {
  <section>
    <h2>"Press a phrase to hear it"</h2>
    <div class="phrases">
      for phrase in phrases { <PhraseCard phrase={phrase} is_new={new.has(phrase)}/> }
    </div>
    <p class="call">
      <button on.click={recital.ring_bell()}>
        <Icon name={icons.bell}/>"Hear the lookout's call"
      </button>
      <span>
        "It means that you've just been seen. It comes with her message's first beat, however far off she is."
      </span>
    </p>
  </section>
  <Practice phrases={phrases} is_flood={is_flood}/>
  <Unsaved/>
  <footer>
    <p class="keys">
      <span>"Tap " <KeyCaps keys="left"/> <KeyCaps keys="right"/> " for one stroke."</span>
      <span>"Hold " <KeyCaps keys="up"/> " to hurry, " <KeyCaps keys="down"/> " to wait."</span>
    </p>
    <button class="ghost" on.click={voyage.leave()}>"All legs"</button>
    <CaptionsButton/>
    <button class="primary" on.click={voyage.push_off()}>"Push off"</button>
  </footer>
}

view PhraseCard(phrase: Phrase, is_new: Bool) {
  <button class="plain phrase" on.click={recital.say([phrase])}>
    <b>{phrase.name}</b>
    if is_new { <span class="badge primary">"new"</span> }
    <Icon name={icons.volume_2}/>
    <span class="written"><Beats beats={beats_of(phrase)}/></span>
    <small>{phrase.meaning}</small>
  </button>
}
