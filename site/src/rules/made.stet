// A hill that a player has made, with what has been won on it.
import json { Json }
import ./designs { Design, Puzzle }
import ./drafts { Draft }
import ./mirror { is_mirror_image, mirrored }
import ./orchard { Orchard, read_orchard, write_orchard }
import ./orders { Ribbon }
import ./rolling { Apple }

// A ribbon is kept with the orchard that won it.
data Prize { ribbon: Ribbon, planted: Orchard }

pub type MadeHill {
  pub readonly design: Design,
  prize: Prize?,
  pub readonly known_gold: Orchard?,
  pub readonly flips: Int = 0,
}
  claim @design.is_within_limits()
  // Rule 9.
  claim if @prize is some(prize) { @design.puzzle.is_won_by(prize.planted, prize.ribbon) }
  claim if @known_gold is some(planted) { @design.puzzle.is_won_by(planted, :gold) }

// Returns none if the draft is outside the limits.
pub fn MadeHill.of(draft: Draft) -> MadeHill? {
  claim result?.design == draft.design()
  claim if result is some(hill) { hill.ribbon() is none and hill.known_gold is none }

  MadeHill { design: try draft.design(), prize: none, known_gold: none }
}

pub fn MadeHill.ribbon(self) -> Ribbon? { @prize?.ribbon }

// As on an original, no blend can be sold twice.
pub proof fn no_press_fills_two_made_orders(hill: MadeHill, apples: [Apple]) {
  claim hill.design.puzzle.orders.count(order => order.is_met_by(apples)) <= 1
}

// Takes on the design of a hill that has just been drafted.
pub fn MadeHill.revise(edit self, drafted: MadeHill) {
  claim @design == drafted.design and @flips == old @flips
  claim if drafted.design.puzzle == old @design.puzzle {
    @ribbon() == old @ribbon() and @known_gold == old @known_gold
  } else {
    @ribbon() is none and @known_gold is none
  }

  if drafted.design.puzzle == @design.puzzle {
    @design.title = drafted.design.title
    @design.story = drafted.design.story
  } else {
    self = MadeHill { design: drafted.design, prize: none, known_gold: none, flips: @flips }
  }
}

// What a flip would cost the hill.
pub type LostInMirror = ribbon | known_gold

// An odd apple goes left in the mirror too, so what has been won may not hold there.
pub fn MadeHill.flip(edit self) {
  spec before = old self
  claim succeeds == before.wins_hold_on(before.design.puzzle.flipped())
  claim if fails { identical(self, before) } else { @flips == before.flips + 1 }
  claim if succeeds {
    is_mirror_image(@design.puzzle.ground, before.design.puzzle.ground)
  }

  claim @design.title == before.design.title and @design.story == before.design.story
  claim @design.puzzle.stock == before.design.puzzle.stock
    and @design.puzzle.orders == before.design.puzzle.orders

  // Nobody has to win it again, and nobody is given a win.
  claim @ribbon() == before.ribbon()
  claim if succeeds {
    match (@known_gold, before.known_gold) {
      (some(image), some(gold)) => is_mirror_image(image, gold) and image.size == gold.size
      (none, none) => true
      else => false
    }
  }

  puzzle = @design.puzzle.flipped()
  prize = @prize.map(it => Prize { ..it, planted: mirrored(it.planted) })
  known_gold = @known_gold.map(it => mirrored(it))
  if prize is some(won) and puzzle.award(won.planted) != won.ribbon { fail LostInMirror.ribbon }
  if known_gold is some(gold) and puzzle.award(gold) != Ribbon.gold { fail LostInMirror.known_gold }
  self = MadeHill { design: Design { ..@design, puzzle }, prize, known_gold, flips: @flips + 1 }
}

spec fn MadeHill.wins_hold_on(self, image: Puzzle) -> Bool {
  (if @prize is some(prize) { image.is_won_by(mirrored(prize.planted), prize.ribbon) })
    and (if @known_gold is some(gold) { image.is_won_by(mirrored(gold), :gold) })
}

// A year has been run here with these pieces planted.
pub fn MadeHill.record_year(edit self, planted: Orchard) {
  spec won = (old @design).puzzle.award(planted)
  claim identical(@design, old @design)
  claim @ribbon() == if old @ribbon() == Ribbon.gold or won is none { old @ribbon() } else { won }
  claim @known_gold
    == if won == Ribbon.gold { fewest(old @known_gold, planted) } else { old @known_gold }

  ribbon = @design.puzzle.award(planted) else return
  is_best = ribbon == :gold and @would_be_fewest(planted)
  if is_best { @known_gold = planted }

  // An orchard that the player has since bettered mustn't stand in the way of a flip.
  if is_best or @ribbon() != Ribbon.gold { @prize = Prize { ribbon, planted } }
}

// Someone says that these pieces have won gold, which isn't taken on trust, and wins no ribbon.
pub fn MadeHill.hear_of_gold(edit self, planted: Orchard) {
  claim identical(@design, old @design) and @ribbon() == old @ribbon()
  claim @known_gold
    == if @design.puzzle.award(planted) == Ribbon.gold {
      fewest(old @known_gold, planted)
    } else {
      old @known_gold
    }

  if @would_be_fewest(planted) and @design.puzzle.award(planted) == Ribbon.gold {
    @known_gold = planted
  }
}

spec fn fewest(known: Orchard?, other: Orchard) -> Orchard? {
  if known is some(pieces) and pieces.size <= other.size { known } else { other }
}

fn MadeHill.would_be_fewest(self, planted: Orchard) -> Bool {
  known = @known_gold else return true
  planted.size < known.size
}

data SavedHill { draft: Draft, prize: Text? = none, gold: Text? = none, flips: Int = 0 }
SavedHill is Json { is_saved = true }

// It's one line of text.
pub fn MadeHill.write(self) -> Text {
  json.encode(SavedHill {
    draft: Draft.of(@design),
    prize: @prize.map(prize => write_orchard(prize.planted)),
    gold: @known_gold.map(planted => write_orchard(planted)),
    flips: @flips,
  })
}

// Its ribbon and its known gold are worked out again, so a damaged one is lost and is never wrong.
pub fn MadeHill.read(text: Str) -> MadeHill? {
  saved = try json.try_decode<SavedHill>(text)
  var hill = try MadeHill.of(saved.draft)
  hill.flips = saved.flips
  if saved.prize is some(prize) and read_orchard(prize) is some(planted) {
    hill.record_year(planted)
  }

  if saved.gold is some(gold) and read_orchard(gold) is some(planted) { hill.hear_of_gold(planted) }
  hill
}
