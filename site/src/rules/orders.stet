// What the village wants from a hill.
import ./blends { Blend }
import ./harvest { Harvest }
import ./varieties { Taste }

pub type Wish = any_blend | unmixed | varieties(Int)

pub data Order { key customer: Text, taste: Taste, apples: Int, wish: Wish = :any_blend }

pub fn Order.wording(self) -> Text {
  match @wish {
    :any_blend => "A {@taste.name} blend of {@apples}+ apples"
    :unmixed => "A blend of {@apples}+ apples, all {@taste.name}"
    :varieties(count) => "A {@taste.name} blend of {@apples}+ apples, with {count} varieties in it"
  }
}

// How near the presses come to filling an order. A count is what the nearest blend has.
pub type Progress =
  | no_such_blend
  | too_few_apples(Int)
  | too_few_varieties(Int)
  | strays(Int)
  | filled

fn Order.judge(self, blend: Blend) -> Progress {
  strays = blend.size() - blend.count_tasting(@taste)
  variety_count = blend.varieties().size
  if blend.taste() != @taste { return :no_such_blend }
  if blend.size() < @apples { return :too_few_apples(blend.size()) }

  match @wish {
    :unmixed if strays > 0 => :strays(strays)
    :varieties(wanted) if variety_count < wanted => :too_few_varieties(variety_count)
    else => :filled
  }
}

fn Progress.nearness(self) -> (Int, Int) {
  match self {
    :no_such_blend => (0, 0)
    :too_few_apples(count) => (1, count)
    :too_few_varieties(count) => (2, count)
    :strays(count) => (2, -count)
    :filled => (3, 0)
  }
}

// An order is filled from one press. No two of a hill's orders are for the same taste, so no blend
// can count twice.
pub fn Order.progress(self, harvest: Harvest) -> Progress {
  verdicts = harvest.pressed.map((_, apples) => @judge(Blend.of(apples)))
  verdicts.max_by(verdict => verdict.nearness()) else :no_such_blend
}

// Blue is for filling every order, and gold for also leaving no apple in the grass.
pub type Ribbon = blue | gold

pub fn ribbon_for(orders: [Order], harvest: Harvest) -> Ribbon? {
  if orders.any(order => order.progress(harvest) != :filled) { return none }
  if harvest.in_grass.is_empty() { :gold } else { :blue }
}
