// A hill as someone has written it down, which may be outside the limits. The maker's form, a save
// and a link all hold one, so every made hill comes in through `Draft.design`.
import json { Json }
import unicode
import ./designs { Design, Puzzle, orders_are_within_limits, shed_is_within_limits }
import ./orchard { read_orchard, write_orchard }
import ./orders { Order, Wish }
import ./plans { Stock, Supply, shed_supplies }
import ./varieties { Taste }

pub const longest_title = 40
pub const longest_story = 200
pub const longest_customer = 30
pub const most_orders = 3
pub const most_apples = 500

pub fn most_in_shed(supply: Supply) -> Int {
  if supply == :hedge { 30 } else { 9 }
}

pub const all_wishes: List<Wish> = [
  :any_blend, :unmixed, :varieties(2), :varieties(3), :varieties(4), :varieties(5), :varieties(6),
]

// Numbers are kept as they were typed, and the ground is a written orchard.
pub data Draft {
  title: Text,
  story: Text,
  ground: Text,
  shed: Map<Supply, Text>,
  orders: List<DraftOrder>,
}

pub data DraftOrder { customer: Text, taste: Taste, apples: Text, wish: Wish }

Draft is Json { is_saved = true }

pub fn write_design(design: Design) -> Text { json.encode(Draft.of(design)) }

pub fn read_design(text: Str) -> Design? { json.try_decode<Draft>(text)?.design() }

pub fn Draft.of(design: Design) -> Draft {
  puzzle = design.puzzle
  Draft {
    title: design.title,
    story: design.story,
    ground: write_orchard(puzzle.ground),
    shed: Map.of(shed_supplies, supply => (supply, "{puzzle.stock.get(supply) else 0}")),
    orders: puzzle.orders.map(order => DraftOrder {
      customer: order.customer,
      taste: order.taste,
      apples: "{order.apples}",
      wish: order.wish,
    }),
  }
}

pub fn Draft.blank() -> Draft {
  Draft {
    title: "",
    story: "",
    ground: "",
    shed: Map.of(shed_supplies, supply => (supply, "0")),
    orders: [DraftOrder.blank(:sweet)],
  }
}

pub fn DraftOrder.blank(taste: Taste) -> DraftOrder {
  DraftOrder { customer: "", taste, apples: "", wish: :any_blend }
}

// Someone else has changed the hill from `before` to `after`. Each part that's still as it was here
// follows that.
pub fn Draft.follow(edit self, before: Draft, after: Draft) {
  if @title == before.title { @title = after.title }
  if @story == before.story { @story = after.story }
  if @ground == before.ground { @ground = after.ground }
  if @shed == before.shed { @shed = after.shed }
  if @orders == before.orders { @orders = after.orders }
}

// Each of these returns none if its part is outside the limits.
pub fn Draft.checked_title(self) -> Text? { text_within(@title, 1, longest_title) }

pub fn Draft.checked_story(self) -> Text? { text_within(@story, 0, longest_story) }

pub fn Draft.checked_count(self, supply: Supply) -> Int? {
  number_within(try @shed.get(supply), 0, most_in_shed(supply))
}

pub fn DraftOrder.checked_customer(self) -> Text? { text_within(@customer, 1, longest_customer) }

pub fn DraftOrder.checked_apples(self) -> Int? { number_within(@apples, 1, most_apples) }

// Whether an earlier order is for the same taste as this one.
pub fn Draft.repeats_taste(self, at: Int) -> Bool {
  @orders[..at].any(earlier => earlier.taste == @orders[at].taste)
}

fn text_within(typed: Str, shortest: Int, longest: Int) -> Text? {
  text = unicode.trim(typed)
  if shortest <= text.char_count() <= longest { text } else { none }
}

fn number_within(typed: Str, least: Int, most: Int) -> Int? {
  number = try unicode.trim(typed).to_int()
  if least <= number <= most { number } else { none }
}

// Returns none if any part is outside the limits.
pub fn Draft.design(self) -> Design? {
  claim if result is some(design) { design.is_within_limits() }
  claim (result is not none)
    == (read_orchard(@ground) is not none
      and has_length(@title, 1, 40)
      and has_length(@story, 0, 200)
      and @has_fair_shed()
      and @has_fair_orders())

  puzzle = Puzzle {
    ground: try read_orchard(@ground),
    stock: try @checked_stock(),
    orders: try @checked_orders(),
  }

  Design { title: try @checked_title(), story: try @checked_story(), puzzle }
}

spec fn has_length(typed: Str, shortest: Int, longest: Int) -> Bool {
  shortest <= unicode.trim(typed).char_count() <= longest
}

spec fn is_number(typed: Str, least: Int, most: Int) -> Bool {
  unicode.trim(typed).to_int() is some(number) and least <= number <= most
}

spec fn Draft.has_fair_shed(self) -> Bool {
  every supply in shed_supplies {
    @shed.get(supply) is some(typed) and is_number(typed, 0, if supply == :hedge { 30 } else { 9 })
  }
}

spec fn Draft.has_fair_orders(self) -> Bool {
  1 <= @orders.size <= 3 and every at, order in @orders {
    has_length(order.customer, 1, 30)
      and is_number(order.apples, 1, 500)
      and (if order.wish is :varieties(count) { 2 <= count <= 6 })
      and every earlier in 0..at { @orders[earlier].taste != order.taste }
  }
}

// A shed doesn't list what it has none of.
fn Draft.checked_stock(self) -> Stock? {
  claim (result is not none) == @has_fair_shed()
  claim if result is some(stock) { shed_is_within_limits(stock) }

  var stock = Stock()
  for supply in shed_supplies {
    count = try @checked_count(supply)
    if count > 0 { stock[supply] = count }
  }

  stock
}

fn Draft.checked_orders(self) -> List<Order>? {
  claim (result is not none) == @has_fair_orders()
  claim if result is some(orders) { orders_are_within_limits(orders) }

  if @orders.is_empty() or @orders.size > most_orders { return none }

  var orders = List<Order>()
  for at, order in @orders {
    if @repeats_taste(at) or not all_wishes.has(order.wish) { return none }
    (customer, apples) = (try order.checked_customer(), try order.checked_apples())
    orders.push(Order { customer, taste: order.taste, apples, wish: order.wish })
  }

  orders
}
