import ./blends { Blend, Lot }
import ./orchard { Orchard, read_orchard }
import ./plots { Plot, all_plots }
import ./varieties { Variety }

pub fn at(name: Str) -> Plot { Plot.from_name(name) else panic("there's no such plot") }

pub fn planted(text: Str) -> Orchard { read_orchard(text) else panic("that isn't an orchard") }

// A blend of so many apples of each variety, each from a tree of its own.
pub fn blend_of(parts: [(Variety, Size)]) -> Blend {
  Blend {
    lots: parts.map(((variety, count)) => Lot { variety, tree: all_plots[Int(variety)], count }),
  }
}
