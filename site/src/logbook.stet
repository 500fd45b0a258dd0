// What the browser remembers between visits.
import storage
import ./rules/legs { Leg }
import ./rules/score { Score }

live captions = storage.slot("captions", false)
live scores_by_leg = storage.slot("best-scores", Map<Text, Score>())

pub live shows_captions = @captions.value
pub live first_unpaddled_leg: Leg? = Leg.all.first_where(leg => best(leg) is none)

pub fn toggle_captions() { @captions.set(not @shows_captions) }

pub fn best(leg: Leg) -> Score? { @scores_by_leg.value.get(leg.name) }

pub fn record(leg: Leg, score: Score) {
  @scores_by_leg.change(it => {
    if it.get(leg.name) is some(known) and not score.is_better_than(known) { return }
    it[leg.name] = score
  })
}
