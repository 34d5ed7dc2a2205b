// What a hill is made of, whoever made it.
import ./harvest { gather }
import ./mirror { mirrored }
import ./orchard { Orchard, read_orchard }
import ./orders { Order, Ribbon, ribbon_for }
import ./plans { Plan, Stock }

// The parts of a hill that a ribbon is won on.
pub data Puzzle { ground: Orchard, stock: Stock, orders: List<Order> }

pub data Design { title: Text, story: Text, puzzle: Puzzle }

// The hill with nothing of the player's on it.
pub fn Puzzle.bare_plan(self) -> Plan { Plan(@ground, @stock) }

// Returns none unless the text is something that a player could have planted on this hill.
pub fn Puzzle.read_plan(self, text: Str) -> Plan? {
  claim (result is not none)
    == (read_orchard(text) is some(pieces) and @bare_plan().has_room_for(pieces))
  claim if result is some(plan) {
    read_orchard(text) == plan.planted and plan.fixed == @ground and plan.stock == @stock
  }

  @bare_plan().replanted(try read_orchard(text))
}

// Whether these pieces can be planted from the hill's own shed, and then win just this ribbon.
pub spec fn Puzzle.is_won_by(self, planted: Orchard, ribbon: Ribbon) -> Bool {
  @bare_plan().has_room_for(planted)
    and @bare_plan().replanted(planted) is some(plan)
    and ribbon_for(@orders, gather(plan.orchard())) == ribbon
}

// The ribbon that a year would win with these pieces. It's none if they don't fit the hill.
pub fn Puzzle.award(self, planted: Orchard) -> Ribbon? {
  claim every ribbon: Ribbon { (result == ribbon) == @is_won_by(planted, ribbon) }

  plan = try @bare_plan().replanted(planted)
  ribbon_for(@orders, gather(plan.orchard()))
}

pub fn Puzzle.flipped(self) -> Puzzle { Puzzle { ..self, ground: mirrored(@ground) } }

// A flip digs nothing up.
pub proof fn planting_fits_in_the_mirror(puzzle: Puzzle, planted: Orchard) {
  claim if puzzle.bare_plan().has_room_for(planted) {
    puzzle.flipped().bare_plan().has_room_for(mirrored(planted))
  }
}

// The limits on a made hill. They share no constant with the code that checks them.
pub spec fn Design.is_within_limits(self) -> Bool {
  1 <= @title.char_count() <= 40
    and @story.char_count() <= 200
    and shed_is_within_limits(@puzzle.stock)
    and orders_are_within_limits(@puzzle.orders)
}

pub spec fn shed_is_within_limits(stock: Stock) -> Bool {
  every supply, count in stock {
    match supply {
      :sapling(_) | :hive | :press => count <= 9
      :hedge => count <= 30
      :boulder | :long_grass => false
    }
  }
}

pub spec fn orders_are_within_limits(orders: [Order]) -> Bool {
  1 <= orders.size <= 3
    and (every order in orders { order_is_within_limits(order) })
    and every later in 0..orders.size {
      every earlier in 0..later { orders[earlier].taste != orders[later].taste }
    }
}

pub spec fn order_is_within_limits(order: Order) -> Bool {
  1 <= order.customer.char_count() <= 30
    and 1 <= order.apples <= 500
    and (if order.wish is :varieties(count) { 2 <= count <= 6 })
}
