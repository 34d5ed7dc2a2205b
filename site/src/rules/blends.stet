// What a press makes of its apples.
import ./plots { Plot }
import ./rolling { Apple }
import ./varieties { Taste, Variety }

// The apples that came from one tree.
pub data Lot { variety: Variety, tree: Plot, count: Size }

// The lots are what a label lists.
pub data Blend { lots: List<Lot> }

spec fn listed(lots: [Lot], variety: Variety, tree: Plot) -> Int {
  lots.sum(lot => if lot.variety == variety and lot.tree == tree { lot.count } else { 0 })
}

pub fn Blend.of(apples: [Apple]) -> Blend {
  claim every variety: Variety {
    every tree: Plot {
      listed(result.lots, variety, tree)
        == apples.count(apple => apple.variety == variety and apple.tree == tree)
    }
  }

  claim every lot in result.lots { lot.count > 0 }
  claim result.size() == apples.size

  var lots = List<Lot>()
  for apple in apples {
    if lots.find_where(lot => lot.variety == apple.variety and lot.tree == apple.tree) is some(at) {
      lots[at].count += 1
    } else {
      lots.push(Lot { variety: apple.variety, tree: apple.tree, count: 1 })
    }
  }

  // The order that the trees were planted in mustn't change the label.
  lots.sort_by(lot => (Int(lot.variety), lot.tree.column, lot.tree.row))
  Blend { lots }
}

pub fn Blend.size(self) -> Int { @lots.sum(lot => Int(lot.count)) }

pub fn Blend.count_of(self, variety: Variety) -> Int {
  @lots.sum(lot => if lot.variety == variety { lot.count } else { 0 })
}

pub fn Blend.count_tasting(self, taste: Taste) -> Int {
  @lots.sum(lot => if lot.variety.taste == taste { lot.count } else { 0 })
}

// The one with the most apples is first.
pub fn Blend.varieties(self) -> List<Variety> {
  Variety.all.filter(variety => @count_of(variety) > 0).sorted_by(variety => -@count_of(variety))
}

// The taste with the most apples names the blend, and a tie goes to the stronger taste.
pub fn Blend.taste(self) -> Taste {
  claim every other: Taste { @count_tasting(other) <= @count_tasting(result) }
  claim every other: Taste {
    if @count_tasting(other) == @count_tasting(result) { Int(other) <= Int(result) }
  }

  (sweet, sharp, bitter) = (@count_tasting(:sweet), @count_tasting(:sharp), @count_tasting(:bitter))
  if bitter >= max(sweet, sharp) { :bitter } else if sharp >= sweet { :sharp } else { :sweet }
}
