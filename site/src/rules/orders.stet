// What the village wants from a hill.
import ./blends { Blend, apples_tasting, is_named_for }
import ./harvest { Harvest }
import ./plots { Plot }
import ./rolling { Apple }
import ./varieties { Taste, Variety }

pub type Wish = any_blend | unmixed | varieties(Int)

pub data Order { customer: Text, key taste: Taste, apples: Int, wish: Wish = :any_blend }

pub fn Order.wording(self) -> Text {
  match @wish {
    :any_blend => "A {@taste.name} blend of {@apples}+ apples"
    :unmixed => "A blend of {@apples}+ apples, all {@taste.name}"
    :varieties(count) => "A {@taste.name} blend of {@apples}+ apples, with {count} varieties in it"
  }
}

// How near the presses come to filling an order. A count is what the nearest blend has.
pub type Progress =
  | no_such_blend
  | too_few_apples(Int)
  | too_few_varieties(Int)
  | strays(Int)
  | filled

// What the order's wording asks of the apples in one press.
pub spec fn Order.is_met_by(self, apples: [Apple]) -> Bool {
  has_its_wish = match @wish {
    :any_blend => true
    :unmixed => apples_tasting(apples, @taste) == apples.size
    :varieties(wanted) => varieties_among(apples) >= wanted
  }

  is_named_for(apples, @taste) and apples.size >= @apples and has_its_wish
}

spec fn varieties_among(apples: [Apple]) -> Int {
  Variety.all.count(variety => apples.count(apple => apple.variety == variety) > 0)
}

// Rule 6.
spec fn Order.is_filled(self, harvest: Harvest) -> Bool {
  any _, apples in harvest.pressed { @is_met_by(apples) }
}

fn Order.judge_press(self, apples: [Apple]) -> Progress {
  claim (result == :filled) == @is_met_by(apples)

  @judge(Blend.of(apples))
}

fn Order.judge(self, blend: Blend) -> Progress {
  strays = blend.size() - blend.count_tasting(@taste)
  variety_count = blend.varieties().size
  if blend.taste() != @taste { return :no_such_blend }
  if blend.size() < @apples { return :too_few_apples(blend.size()) }

  match @wish {
    :unmixed if strays > 0 => :strays(strays)
    :varieties(wanted) if variety_count < wanted => :too_few_varieties(variety_count)
    else => :filled
  }
}

fn Progress.nearness(self) -> (Int, Int) {
  match self {
    :no_such_blend => (0, 0)
    :too_few_apples(count) => (1, count)
    :too_few_varieties(count) => (2, count)
    :strays(count) => (2, -count)
    :filled => (3, 0)
  }
}

// An order is filled from one press. No two of a hill's orders are for the same taste, so no blend
// can count twice.
pub fn Order.progress(self, harvest: Harvest) -> Progress {
  claim (result == :filled) == @is_filled(harvest)

  verdicts = harvest.pressed.map((_, apples) => @judge_press(apples))
  verdicts.max_by(verdict => verdict.nearness()) else :no_such_blend
}

// The press whose bottle goes to the customer.
pub fn Order.filled_from(self, harvest: Harvest) -> Plot? {
  claim (result is not none) == @is_filled(harvest)
  claim if result is some(chosen) {
    harvest.pressed.get(chosen) is some(sold) and @is_met_by(sold)
  }

  // No press that would fill it has more apples, or has as many and comes before it.
  claim every press, apples in harvest.pressed {
    if @is_met_by(apples) and result is some(chosen) and harvest.pressed.get(chosen) is some(sold) {
      apples.size < sold.size or (apples.size == sold.size and not is_named_before(press, chosen))
    }
  }

  fitting = harvest.pressed
    .map((press, apples) => (press, apples.size, @judge_press(apples)))
    .filter(((_, _, verdict)) => verdict == :filled)
  (chosen, _, _) = try fitting.min_by(((press, count, _)) => (-count, press.column, press.row))
  chosen
}

// By letter, and then by number.
spec fn is_named_before(one: Plot, other: Plot) -> Bool {
  one.column < other.column or (one.column == other.column and one.row < other.row)
}

// Blue is for filling every order, and gold for also leaving no apple in the grass.
pub type Ribbon = blue | gold

pub fn ribbon_for(orders: [Order], harvest: Harvest) -> Ribbon? {
  claim (result is not none) == every order in orders { order.is_filled(harvest) }
  claim if result is some(ribbon) { (ribbon == :gold) == (harvest.in_grass.size == 0) }

  if orders.any(order => order.progress(harvest) != :filled) { return none }
  if harvest.in_grass.is_empty() { :gold } else { :blue }
}
