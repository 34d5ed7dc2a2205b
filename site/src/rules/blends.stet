// What a press makes of its apples.
import ./plots { Plot }
import ./rolling { Apple }
import ./varieties { Taste, Variety }

// The apples that came from one tree.
pub data Lot { variety: Variety, tree: Plot, count: Size }

// The lots are what a label lists.
pub data Blend { lots: List<Lot> }

spec fn listed(lots: [Lot], variety: Variety, tree: Plot) -> Int {
  lots.sum(lot => if lot.variety == variety and lot.tree == tree { lot.count } else { 0 })
}

pub spec fn apples_tasting(apples: [Apple], taste: Taste) -> Int {
  apples.count(apple => apple.variety.taste == taste)
}

// Rule 5, about the apples in a press.
pub spec fn is_named_for(apples: [Apple], taste: Taste) -> Bool {
  sweet = apples_tasting(apples, :sweet)
  sharp = apples_tasting(apples, :sharp)
  bitter = apples_tasting(apples, :bitter)
  match taste {
    :sweet => sweet > sharp and sweet > bitter
    :sharp => sharp >= sweet and sharp > bitter
    :bitter => bitter >= sweet and bitter >= sharp
  }
}

pub fn Blend.of(apples: [Apple]) -> Blend {
  claim every variety: Variety {
    every tree: Plot {
      listed(result.lots, variety, tree)
        == apples.count(apple => apple.variety == variety and apple.tree == tree)
    }
  }

  claim every lot in result.lots { lot.count > 0 }
  claim result.size() == apples.size

  // No tree is listed twice.
  claim every i in 0..result.lots.size {
    every j in 0..i {
      result.lots[i].tree != result.lots[j].tree or result.lots[i].variety != result.lots[j].variety
    }
  }

  // What's added up from the lots is true of the apples themselves.
  claim every variety: Variety {
    result.count_of(variety) == apples.count(apple => apple.variety == variety)
  }

  claim every taste: Taste { result.count_tasting(taste) == apples_tasting(apples, taste) }

  var lots = List<Lot>()
  for apple in apples {
    if lots.find_where(lot => lot.variety == apple.variety and lot.tree == apple.tree) is some(at) {
      lots[at].count += 1
    } else {
      lots.push(Lot { variety: apple.variety, tree: apple.tree, count: 1 })
    }
  }

  // The order that the trees were planted in mustn't change the label.
  lots.sort_by(lot => (Int(lot.variety), lot.tree.column, lot.tree.row))
  Blend { lots }
}

pub fn Blend.size(self) -> Int { @lots.sum(lot => Int(lot.count)) }

pub fn Blend.count_of(self, variety: Variety) -> Int {
  @lots.sum(lot => if lot.variety == variety { lot.count } else { 0 })
}

pub fn Blend.count_tasting(self, taste: Taste) -> Int {
  @lots.sum(lot => if lot.variety.taste == taste { lot.count } else { 0 })
}

// The one with the most apples is first.
pub fn Blend.varieties(self) -> List<Variety> {
  claim is_permutation(result, Variety.all.filter(variety => @count_of(variety) > 0))
  claim every i in 1..result.size { @count_of(result[i - 1]) >= @count_of(result[i]) }

  Variety.all.filter(variety => @count_of(variety) > 0).sorted_by(variety => -@count_of(variety))
}

// The taste with the most apples names the blend, and a tie goes to the stronger taste.
pub fn Blend.taste(self) -> Taste {
  claim every other: Taste { @count_tasting(other) <= @count_tasting(result) }
  claim every other: Taste {
    if @count_tasting(other) == @count_tasting(result) { Int(other) <= Int(result) }
  }

  (sweet, sharp, bitter) = (@count_tasting(:sweet), @count_tasting(:sharp), @count_tasting(:bitter))
  if bitter >= max(sweet, sharp) { :bitter } else if sharp >= sweet { :sharp } else { :sweet }
}

pub proof fn apples_name_their_blend(apples: [Apple], taste: Taste) {
  claim if Blend.of(apples) returns blend {
    if blend.taste() returns named { (named == taste) == is_named_for(apples, taste) }
  }
}
