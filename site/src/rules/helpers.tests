import ./blends { Blend, Lot }
import ./designs { Design }
import ./drafts { Draft, DraftOrder }
import ./hills { Original }
import ./orchard { Orchard, read_orchard }
import ./plots { Plot, all_plots }
import ./varieties { Variety }

pub fn at(name: Str) -> Plot { Plot.from_name(name) else panic("there's no such plot") }

pub fn planted(text: Str) -> Orchard { read_orchard(text) else panic("that isn't an orchard") }

// A blend of so many apples of each variety, each from a tree of its own.
pub fn blend_of(parts: [(Variety, Size)]) -> Blend {
  Blend {
    lots: parts.map(((variety, count)) => Lot { variety, tree: all_plots[Int(variety)], count }),
  }
}

// Spoilers. Each of these earns a gold ribbon.
pub fn solution_to(hill: Original) -> Text {
  match hill {
    :home_farm => "C1:dawn_blush, E1:dawn_blush, D1:hive, C2:right, E2:left, D2:press,"
      + "F1:rusty_monk, F2:press, G1:green_vixen, H1:green_vixen, I1:honey_bell, G3:hive,"
      + "J1:crowheart, G2:right, I2:left, H2:press, J2:press, I3:hive"
    :lonely_tree => "G2:hive, H2:rusty_monk, F4:press, H4:press"
    :hedgers_bank => "F1:hive, D2:right, E5:right, H2:left, G5:left"
    :two_sisters => "D2:hive, F2:left, E3:left, D3:left, F4:right, G5:right, H5:right"
    :boulder_brow => "D1:green_vixen, E1:green_vixen, F1:rusty_monk, F3:honey_bell, E2:hive,"
      + "D3:right, E5:right, G5:left"
    :queens_knoll => "D1:dawn_blush, E1:honey_bell, E2:left, D2:press,"
      + "D3:frost_nip, E3:green_vixen, E4:left, D4:press,"
      + "G1:crowheart, H1:rusty_monk, G2:right, H2:press"
    :early_and_late => "D2:hive, H2:hive, F1:green_vixen, F3:honey_bell,"
      + "D4:rusty_monk, H4:crowheart, B2:right, C5:right, F4:left, E5:left,"
      + "F2:right, G5:right, J2:left, I5:left"
    :wedding_field => "A1:dawn_blush, B1:green_vixen, B2:press, D1:frost_nip, D2:hive,"
      + "E1:honey_bell, F2:dawn_blush, G1:green_vixen, G2:hive, G3:honey_bell,"
      + "C4:right, D4:right, E5:right, I3:left, H4:left, G6:left"
  }
}

pub fn mill_draft() -> Draft {
  var draft = Draft {
    ..Draft.blank(),
    title: "Mill Bank",
    ground: "C1:dawn_blush,C6:long_grass,D5:press,E1:rusty_monk",
    orders: [DraftOrder { customer: "The miller", taste: :bitter, apples: "8", wish: :any_blend }],
  }

  draft.shed[:hive] = "1"
  draft.shed[:hedge] = "3"
  draft
}

pub fn design_of(draft: Draft) -> Design { draft.design() else panic("it's outside the limits") }

// The first of these wins gold on Mill Bank, and the second wins blue.
pub const mills_orchard = "C3:right,D1:hive,E3:left"
pub const blue_orchard = "D1:hive,E3:left"

// Two boulders send one Dawn Blush to D3 by itself, so whatever splits it there sends it left.
pub fn odd_draft() -> Draft {
  var draft = Draft {
    ..Draft.blank(),
    title: "Odd Bank",
    ground: "E3:boulder,F1:dawn_blush,F2:boulder,F3:press,G3:press,H1:green_vixen,H2:press",
    orders: [DraftOrder { customer: "The cooper", taste: :sharp, apples: "4", wish: :any_blend }],
  }

  draft.shed[:hive] = "2"
  draft.shed[:hedge] = "2"
  draft.shed[:press] = "1"
  draft
}

// On Odd Bank, these win gold and blue, and in a mirror it's the other way round.
pub const lopsided_gold = "C4:press,D3:hive,G1:hive"
pub const lopsided_blue = "D3:hive,E4:press,G1:hive"

// This wins gold on it either way.
pub const even_gold = "D3:press,G1:hive"
