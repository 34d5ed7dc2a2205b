// The list of hills, which has the originals and then the made ones, oldest first.
import ./rules/drafts { Draft }
import ./rules/hills { Hill, HillId, Original, originals }
import ./rules/made { MadeHill }
import ./rules/orchard { Orchard }
import ./saves

pub live hills = originals + saves.made_hills.map((id, hill) => Hill { id, design: hill.design })

// A hill that's the same in a mirror shows no other sign of a flip.
pub live flips = saves.made_hills.map((id, hill) => (id, hill.flips))

pub fn find(id: HillId) -> Hill? { @hills.first_where(hill => hill.id == id) }

pub fn find_or_home_farm(id: HillId?) -> Hill {
  @hills.first_where(hill => hill.id == id) else Original.home_farm.hill()
}

pub fn find_made(id: HillId) -> MadeHill? { saves.made_hills.get(id) }

pub fn place_of(id: HillId) -> Int? { @hills.find_where(hill => hill.id == id) }

pub fn after(id: HillId) -> Hill? { @hills.get((try place_of(id)) + 1) }

// Finds a listed hill that's the same as this one in every part, or else adds one. If there are
// several, it prefers the one with the same id, and then the oldest made one. Either way, the hill
// hears of any gold that came with it.
pub fn find_or_add(wanted: Hill, gold: Orchard?) -> Hill {
  twins = @hills.filter(hill => hill.design == wanted.design)
  if twins.min_by(hill => (hill.id != wanted.id, hill.id is :original(_))) is some(twin) {
    if gold is some(planted) {
      saves.change_hill(twin.id, hill => hill.hear_of_gold(planted))
    }

    return twin
  }

  var hill = MadeHill.of(Draft.of(wanted.design)) else panic("a hill is outside the limits")
  if gold is some(planted) { hill.hear_of_gold(planted) }
  Hill { id: saves.add_hill(hill), design: hill.design }
}

pub fn revise(id: HillId, drafted: MadeHill) { saves.change_hill(id, hill => hill.revise(drafted)) }

pub fn flip(id: HillId) { saves.change_hill(id, hill => hill.flip()) }

// The year wins nothing if another tab has changed its hill since it began.
pub fn record_year(played: Hill, planted: Orchard) {
  saves.change_hill(played.id, hill => if hill.design.puzzle == played.design.puzzle {
    hill.record_year(planted)
  })
}
