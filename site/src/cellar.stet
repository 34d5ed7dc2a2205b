// What's kept of the years that have been run: the latest bottles, and each hill's best ribbon.
import json { Json }
import storage
import ./estate
import ./game
import ./rules/drafts { read_design, write_design }
import ./rules/hills { Hill, HillId, Original }
import ./rules/orchard { Orchard, write_orchard }
import ./rules/orders { Ribbon }

pub const most_vintages = 10

// An orchard always gives the same bottles, so keeping the one keeps the others.
// It's from an original `hill` or else from a `made` one.
pub data Vintage { hill: Original?, made: Keepsake? = none, planted: Text }

// A made hill may change or go, so its design is written out as it was that day.
pub data Keepsake { key: Text, design: Text }

fn Vintage.of(hill: Hill, orchard: Orchard) -> Vintage {
  planted = write_orchard(orchard)
  match hill.id {
    :original(original) => Vintage { hill: original, planted }
    :made(key) => Vintage {
      hill: none,
      made: Keepsake { key, design: write_design(hill.design) },
      planted,
    }
  }
}

// Returns none if it's damaged.
pub fn Vintage.hill_that_day(self) -> Hill? {
  made = @made else return @hill?.hill()
  Hill { id: :made(made.key), design: try read_design(made.design) }
}

// A made hill that's deleted and brought back has a new key, but gives the same bottles.
fn Vintage.has_bottles_of(self, other: Vintage) -> Bool {
  claim match (@made, other.made) {
    (some(one), some(two)) =>
      result == (Vintage { ..self, made: two } == other and one.design == two.design)
    else => result == (self == other)
  }

  @planted == other.planted and @hill == other.hill and @made?.design == other.made?.design
}

// These are the originals' ribbons. A made hill keeps its own.
data Records { vintages: List<Vintage> = [], ribbons: Map<Original, Ribbon> = Map() }
Records is Json

live records = storage.slot("cellar", Records {})

// The newest is first.
pub live vintages = @records.value.vintages

pub fn ribbon_of(hill: HillId) -> Ribbon? {
  :original(original) = hill else return estate.find_made(hill)?.ribbon()
  @records.value.ribbons.get(original)
}

pub fn record_year() {
  if game.harvest.pressed.is_empty() { return }
  (vintage, ribbon) = (Vintage.of(game.hill, game.plan.planted), game.ribbon)
  @records.change(it => it.add(vintage, ribbon))
  estate.record_year(game.hill, game.plan.planted)
}

fn Records.add(edit self, vintage: Vintage, ribbon: Ribbon?) {
  // The new vintage comes first, and the nine latest of the others follow it in their order.
  spec others = (old @vintages).filter(other => not other.has_bottles_of(vintage))
  claim @vintages == [vintage] + others[..min(others.size, 9)]

  // A hill keeps the best ribbon that it has won, and wins none for another hill's year.
  claim every hill: Original {
    held = (old @ribbons).get(hill)
    @ribbons.get(hill)
      == if vintage.hill != hill or held == Ribbon.gold or ribbon is none { held } else { ribbon }
  }

  @vintages.retain(other => not other.has_bottles_of(vintage))
  @vintages.insert(0, vintage)
  @vintages.truncate(most_vintages)
  original = vintage.hill else return
  if ribbon is some(won) and @ribbons.get(original) != Ribbon.gold { @ribbons[original] = won }
}
