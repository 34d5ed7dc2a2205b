// What's kept of the years that have been run: the latest bottles, and each hill's best ribbon.
import json { Json }
import storage
import ./estate
import ./game
import ./rules/hills { HillId, Original }
import ./rules/orchard { write_orchard }
import ./rules/orders { Ribbon }

pub const most_vintages = 10

// An orchard always gives the same bottles, so keeping the one keeps the others.
pub data Vintage { hill: Original, planted: Text }

data Records { vintages: List<Vintage> = [], ribbons: Map<Original, Ribbon> = Map() }
Records is Json

live records = storage.slot("cellar", Records {})

// The newest is first.
pub live vintages = @records.value.vintages

pub fn ribbon_of(hill: HillId) -> Ribbon? {
  :original(original) = hill else return estate.find_made(hill)?.ribbon()
  @records.value.ribbons.get(original)
}

pub fn record_year() {
  if game.harvest.pressed.is_empty() { return }
  :original(hill) = game.hill.id else return estate.record_year(game.hill, game.plan.planted)
  vintage = Vintage { hill, planted: write_orchard(game.plan.planted) }
  ribbon = game.ribbon
  @records.change(it => it.add(vintage, ribbon))
}

fn Records.add(edit self, vintage: Vintage, ribbon: Ribbon?) {
  // The new vintage comes first, and the nine latest of the others follow it in their order.
  spec others = (old @vintages).filter(other => other != vintage)
  claim @vintages == [vintage] + others[..min(others.size, 9)]

  // A hill keeps the best ribbon that it has won, and wins none for another hill's year.
  spec held = (old @ribbons).get(vintage.hill)
  claim @ribbons.get(vintage.hill)
    == if held == Ribbon.gold or ribbon is none { held } else { ribbon }
  claim every hill: Original {
    hill == vintage.hill or @ribbons.get(hill) == (old @ribbons).get(hill)
  }

  @vintages.retain(other => other != vintage)
  @vintages.insert(0, vintage)
  @vintages.truncate(most_vintages)
  if ribbon is some(won) and @ribbons.get(vintage.hill) != Ribbon.gold {
    @ribbons[vintage.hill] = won
  }
}
