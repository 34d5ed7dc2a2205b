// What a hill is made of, whoever made it.
import ./orchard { Orchard, read_orchard }
import ./orders { Order }
import ./plans { Plan, Stock }

// The parts of a hill that a ribbon is won on.
pub data Puzzle { ground: Orchard, stock: Stock, orders: List<Order> }

pub data Design { title: Text, story: Text, puzzle: Puzzle }

// The hill with nothing of the player's on it.
pub fn Puzzle.bare_plan(self) -> Plan { Plan(@ground, @stock) }

// Returns none unless the text is something that a player could have planted on this hill.
pub fn Puzzle.read_plan(self, text: Str) -> Plan? {
  claim (result is not none)
    == (read_orchard(text) is some(pieces) and @bare_plan().has_room_for(pieces))
  claim if result is some(plan) {
    read_orchard(text) == plan.planted and plan.fixed == @ground and plan.stock == @stock
  }

  @bare_plan().replanted(try read_orchard(text))
}
