// Makes up a label's words and its frame. The same apples always get the same label.
import random
import ./blends { Blend }
import ./varieties { Taste, Variety }

table moods(taste: Taste) -> Str {
  :sweet  => "Drowsy Golden Dimpled Kindly Smitten Mellow Sunday Barefoot Plump Humming"
  :sharp  => "Startled Brisk Impudent Whistling Nimble Squinting Saucy Bright Runaway Early"
  :bitter => "Grumbling Stubborn Midnight Jilted Brooding Crooked Solemn Thundering Gruff Wintry"
}

table characters(variety: Variety) -> Str {
  :dawn_blush  => "Milkmaid Cockerel Skylark Baker Robin Sweetheart"
  :rusty_monk  => "Abbot Friar Pilgrim Hermit Sexton Bellringer"
  :green_vixen => "Fox Poacher Hare Weasel Grasshopper Rascal"
  :honey_bell  => "Beekeeper Bumblebee Bear Duchess Dormouse Haymaker"
  :crowheart   => "Rook Scarecrow Widow Magpie Highwayman Badger"
  :frost_nip   => "Skater Snowdrop Goose Icicle Stoat Caroler"
}

table flavor(variety: Variety) -> Str {
  :dawn_blush  => "strawberry jam"
  :rusty_monk  => "burnt toast"
  :green_vixen => "gooseberry"
  :honey_bell  => "warm honeycomb"
  :crowheart   => "black tea"
  :frost_nip   => "lemon ice"
}

pub fn name_of(blend: Blend) -> Text {
  leader = blend.varieties().first() else return "Empty Bottle"
  var dice = random.new(seed_of(blend))
  "The {pick(edit dice, moods(blend.taste()))} {pick(edit dice, characters(leader))}"
}

pub fn tasting_note(blend: Blend) -> Text {
  match blend.varieties() {
    [] => "Fresh air."
    [only] => "Nothing but {flavor(only)}."
    [first, second] => "First {flavor(first)}, then {flavor(second)}."
    [first, second, third, ..] =>
      "First {flavor(first)}, then {flavor(second)}, and a last word of {flavor(third)}."
  }
}

pub type Frame = arch | leaf | ticket | stitched

pub fn frame_of(blend: Blend) -> Frame { Frame.all[seed_of(blend).floor_mod(Frame.all.size)] }

fn seed_of(blend: Blend) -> Int {
  var seed = 0
  for lot in blend.lots {
    for part in [Int(lot.variety), lot.tree.column, lot.tree.row, lot.count] {
      seed = seed *% 31 +% part
    }
  }

  seed
}

fn pick(edit dice: random.Rng, choices: Str) -> Text {
  words = choices.split(' ').list()
  words[dice.below(words.size)]
}
