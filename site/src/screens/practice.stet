// Two ways to practice at the jetty: playing the drums, and telling messages apart by ear.
import ../logbook
import ../recital
import ../rules/phrases { Beat, Phrase, decode, encode }
import ../wording { spoken }
import ./buttons { PressButton }
import ./notation { Beats }

const quiz_messages: List<List<Phrase>> = [
  [:rock, :left],
  [:rock, :right],
  [:rock, :left, :left],
  [:rock, :right, :right],
  [:clear],
  [:crocodile, :hurry],
  [:hippo, :wait],
]

// A leg can teach "hurry", but only in a flood is it a message by itself.
pub view Practice(phrases: List<Phrase>, is_flood: Bool) {
  live messages = if is_flood {
    quiz_messages + [[Phrase.hurry]]
  } else {
    quiz_messages.filter(words => words.all(word => phrases.has(word)))
  }

  <div class="practice">
    <Drums/>
    <Quiz messages={@messages}/>
  </div>
}

view Drums() {
  live words = decode(recital.tapped)

  <section>
    <h2>"Say it back"</h2>
    <div class="drums">
      <Drum beat={:low} shortcut="F"/>
      <Drum beat={:high} shortcut="J"/>
      <div class="heard">
        if not recital.tapped.is_empty() { <Beats beats={recital.tapped}/> }
        <p role="status">
          if recital.tapped.is_empty() {
            "Tap out a phrase."
          } else if @words.is_empty() {
            "That's the start of something…"
          } else {
            "You said “{spoken(@words)}”."
          }
        </p>
      </div>
    </div>
  </section>
}

view Drum(beat: Beat, shortcut: Str) {
  <PressButton
    class="plain drum drum-{beat.name}"
    aria-label="{beat.name} drum"
    on.press={recital.tap(beat)}
  >
    {beat.name}
    <small>{shortcut}</small>
    if recital.tapped.last() == beat { <i key={recital.tapped.size}></i> }
  </PressButton>
}

view Quiz(messages: List<List<Phrase>>) {
  var question: List<Phrase>? = none
  var feedback = ""
  var streak = 0

  fn ask() {
    words = @question else messages[Random.below(messages.size)]
    @question = words
    @feedback = ""
    recital.say(words)
  }

  fn answer(guess: [Phrase]) {
    words = @question.take() else return
    @streak = if guess == words { @streak + 1 } else { 0 }
    @feedback = if guess == words {
      "Yes. That's {@streak} in a row."
    } else {
      "No, that was “{spoken(words)}”."
    }
  }

  <section class="quiz">
    <h2>"Test your ear"</h2>
    <div class="row">
      <button id="ask" on.click={ask()}>
        if @question is none { "Drum me a message" } else { "Hear it again" }
      </button>
      <p role="status">
        if logbook.shows_captions and @question is some(words) { <Beats beats={encode(words)}/> }
        {@feedback}
      </p>
    </div>
    <div class="answers" role="group" aria-label="What did it say?">
      for i, words in messages key i {
        <button
          class="small"
          disabled={@question is none}
          on.click={
            answer(words)
            Window.focus("ask")
          }
        >
          {spoken(words)}
        </button>
      }
    </div>
  </section>
}
