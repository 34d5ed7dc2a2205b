// What a player has planted on one hill, and what they may do next.
import ./orchard { Orchard, Piece }
import ./plots { Plot }
import ./varieties { Variety }

// A hedge is the same supply whichever way it points.
pub type Supply = sapling(Variety) | hive | hedge | press
pub type Stock = Map<Supply, Size>

pub fn supply_for(piece: Piece) -> Supply? {
  match piece {
    :tree(variety) => :sapling(variety)
    :hive => :hive
    :hedge(_) => :hedge
    :press => :press
    :boulder | :long_grass => none
  }
}

pub type Refusal = taken | out_of_stock | fixed | nothing_there

// `fixed` is what was on the hill before the player came.
pub type Plan {
  pub readonly fixed: Orchard,
  pub readonly stock: Stock,
  pub readonly planted: Orchard,
}
  claim every plot, piece in @planted { not @fixed.has(plot) and supply_for(piece) is not none }
  claim every supply: Supply { used(@planted, supply) <= (@stock.get(supply) else 0) }

fn used(planted: Orchard, supply: Supply) -> Int {
  planted.values().count(piece => supply_for(piece) == supply)
}

pub fn Plan.new(take fixed: Orchard, take stock: Stock) -> Plan {
  Plan { fixed, stock, planted: Map() }
}

pub fn Plan.at(self, plot: Plot) -> Piece? {
  if @fixed.has(plot) { @fixed.get(plot) } else { @planted.get(plot) }
}

pub fn Plan.orchard(self) -> Orchard {
  claim every plot: Plot { result.get(plot) == @at(plot) }

  var orchard = @fixed
  for plot, piece in @planted { orchard[plot] = piece }

  orchard
}

// Whether this hill's shed has the piece at all, even if they've all been planted.
pub fn Plan.offers(self, piece: Piece) -> Bool {
  supply_for(piece) is some(supply) and @stock.has(supply)
}

pub fn Plan.remaining(self, piece: Piece) -> Int {
  supply = supply_for(piece) else return 0
  (@stock.get(supply) else 0) - used(@planted, supply)
}

pub fn Plan.place(edit self, plot: Plot, piece: Piece) {
  claim succeeds == (old @at(plot) is none and old @remaining(piece) > 0)
  claim if fails { identical(self, old self) } else { @at(plot) == piece }
  claim every other: Plot { other == plot or @at(other) == (old self).at(other) }

  if @at(plot) is not none { fail Refusal.taken }
  if @remaining(piece) <= 0 { fail Refusal.out_of_stock }
  @planted[plot] = piece
}

// Returns the piece, which goes back to the shed.
pub fn Plan.dig_up(edit self, plot: Plot) -> Piece {
  claim succeeds == (old @planted).has(plot)
  claim if fails {
    identical(self, old self)
  } else {
    @at(plot) is none and old @at(plot) == result
  }

  claim every other: Plot { other == plot or @at(other) == (old self).at(other) }

  if @fixed.has(plot) { fail Refusal.fixed }
  @planted.swap_remove(plot) else fail Refusal.nothing_there
}

pub fn Plan.move(edit self, from: Plot, to: Plot) {
  // A move that's refused never loses the piece.
  claim if fails {
    identical(self, old self)
  } else {
    @at(to) == old @at(from) and @at(from) is none
  }

  if @at(to) is not none { fail Refusal.taken }
  piece = @dig_up(from)
  @place(to, piece)
}

pub fn Plan.turn_hedge(edit self, plot: Plot) {
  some(:hedge(side)) = @planted.get(plot) else return
  @planted[plot] = :hedge(if side == :left { :right } else { :left })
}

// The same hill with just these pieces planted, or none if a player couldn't have done that.
pub fn Plan.replanted(self, pieces: Orchard) -> Plan? {
  var plan = Plan(@fixed, @stock)
  for plot, piece in pieces {
    plan.place(plot, piece) catch _ { return none }
  }

  plan
}
