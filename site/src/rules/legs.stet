// The four legs of the journey. Each adds something to learn, and has its lookouts farther apart.
import ./phrases { Phrase }

// Whether a warning can arrive in time depends on these numbers, and fairness.tests checks them.
pub table Leg | title: Str | landing: Str | drums_per_lookout: Int | sight_meters: Int
    | rest_ms: Int {
  dawn  | "The Shallows"    | "Heron Landing"    | 2 | 36 | 2600
  noon  | "Crocodile Bend"  | "Fig Tree Landing" | 3 | 42 | 2200
  dusk  | "The Hippo Pools" | "Salt Landing"     | 4 | 48 | 1800
  night | "The Long Dark"   | "Lantern Landing"  | 5 | 58 | 1800
}

// A `swept_reef` has a cross-current before it, which moves the canoe while the warning is on its
// way.
pub type Stretch = reef | swept_reef | crocodile | hippo

pub table stretches_of(leg: Leg) -> List<Stretch> {
  :dawn  => [:reef, :reef, :reef, :reef, :reef]
  :noon  => [:reef, :crocodile, :reef, :reef, :crocodile, :reef, :reef]
  :dusk  => [:reef, :hippo, :swept_reef, :crocodile, :reef, :hippo, :swept_reef, :reef]
  :night => [:reef, :swept_reef, :crocodile, :swept_reef, :hippo, :reef, :swept_reef, :crocodile, :swept_reef, :reef]
}

pub table new_phrases(leg: Leg) -> List<Phrase> {
  :dawn  => [:rock, :left, :right, :clear]
  :noon  => [:crocodile, :hurry]
  :dusk  => [:hippo, :wait]
  :night => []
}

// Every phrase that can be heard on this leg.
pub fn Leg.phrases(self) -> List<Phrase> {
  Leg.all[..Int(self) + 1].flat_map(leg => new_phrases(leg))
}

pub fn Leg.next(self) -> Leg? { Leg.all.get(Int(self) + 1) }
