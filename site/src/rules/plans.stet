// What a player has planted on one hill, and what they may do next.
import ./orchard { Orchard, Piece }
import ./plots { Plot, all_plots, row_count }
import ./varieties { Variety }

// A hedge is the same supply whichever way it points. Boulders and long grass are only in
// stock for someone who's making a hill.
pub type Supply = sapling(Variety) | hive | hedge | press | boulder | long_grass
pub type Stock = Map<Supply, Size>

pub const shed_supplies: List<Supply> =
  Variety.all.map(variety => Supply.sapling(variety)) + [Supply.hive, :hedge, :press]

const all_supplies: List<Supply> = shed_supplies + [Supply.boulder, :long_grass]

pub fn supply_for(piece: Piece) -> Supply {
  claim every supply: Supply { (result == supply) == draws_on(piece, supply) }

  match piece {
    :tree(variety) => :sapling(variety)
    :hive => :hive
    :hedge(_) => :hedge
    :press => :press
    :boulder => :boulder
    :long_grass => :long_grass
  }
}

pub type Refusal = taken | out_of_stock | fixed | nothing_there

// `fixed` is what was on the hill before the player came.
pub type Plan {
  pub readonly fixed: Orchard,
  pub readonly stock: Stock,
  pub readonly planted: Orchard,
}
  claim every plot, _ in @planted { not @fixed.has(plot) }
  claim every supply: Supply { used(@planted, supply) <= (@stock.get(supply) else 0) }
  // No method can disturb the hill, or add to the shed.
  claim every method {
    identical(@fixed, old @fixed) and identical(@stock, old @stock)
  }

spec fn draws_on(piece: Piece, supply: Supply) -> Bool {
  match supply {
    :sapling(variety) => piece == :tree(variety)
    :hive => piece == :hive
    :hedge => piece is :hedge(_)
    :press => piece == :press
    :boulder => piece == :boulder
    :long_grass => piece == :long_grass
  }
}

pub spec fn drawn(pieces: Orchard, supply: Supply) -> Int {
  pieces.values().count(piece => draws_on(piece, supply))
}

// Rule 7. Whether a player could have planted all of these pieces on the bare hill.
pub spec fn Plan.has_room_for(self, pieces: Orchard) -> Bool {
  (every plot, _ in pieces { not @fixed.has(plot) })
    and every supply: Supply { drawn(pieces, supply) <= (@stock.get(supply) else 0) }
}

fn used(planted: Orchard, supply: Supply) -> Int {
  claim result == drawn(planted, supply)

  planted.values().count(piece => supply_for(piece) == supply)
}

pub fn Plan.new(take fixed: Orchard, take stock: Stock) -> Plan {
  claim identical(result.fixed, fixed) and identical(result.stock, stock)
  claim result.planted.is_empty()

  Plan { fixed, stock, planted: Map() }
}

// The ground of a hill that's being made. Nothing on it is fixed, and its stock can't run out.
pub fn Plan.of_ground(ground: Orchard) -> Plan {
  plenty: Stock = Map.of(all_supplies, supply => (supply, all_plots.size + 1))
  Plan(Orchard(), plenty).replanted(ground) else panic("a hill has more pieces than plots")
}

pub fn Plan.at(self, plot: Plot) -> Piece? {
  claim every piece: Piece {
    (result == piece) == (@fixed.get(plot) == piece or @planted.get(plot) == piece)
  }

  if @fixed.has(plot) { @fixed.get(plot) } else { @planted.get(plot) }
}

pub fn Plan.orchard(self) -> Orchard {
  claim every plot: Plot { result.get(plot) == @at(plot) }

  var orchard = @fixed
  for plot, piece in @planted { orchard[plot] = piece }

  orchard
}

// Whether this hill's shed has the piece at all, even if they've all been planted.
pub fn Plan.offers(self, piece: Piece) -> Bool { @stock.has(supply_for(piece)) }

pub fn Plan.remaining(self, piece: Piece) -> Int {
  claim every kind: Supply {
    if draws_on(piece, kind) { result + drawn(@planted, kind) == (@stock.get(kind) else 0) }
  }

  supply = supply_for(piece)
  (@stock.get(supply) else 0) - used(@planted, supply)
}

pub fn Plan.place(edit self, plot: Plot, piece: Piece) {
  claim succeeds == (old @at(plot) is none and old @remaining(piece) > 0)
  claim if fails { identical(self, old self) } else { @at(plot) == piece }
  claim every other: Plot { other == plot or @at(other) == (old self).at(other) }

  if @at(plot) is not none { fail Refusal.taken }
  if @remaining(piece) <= 0 { fail Refusal.out_of_stock }
  @planted[plot] = piece
}

// Returns the piece, which goes back to the shed.
pub fn Plan.dig_up(edit self, plot: Plot) -> Piece {
  claim succeeds == (old @planted).has(plot)
  claim if fails {
    identical(self, old self)
  } else {
    @at(plot) is none and old @at(plot) == result
  }

  claim every other: Plot { other == plot or @at(other) == (old self).at(other) }

  if @fixed.has(plot) { fail Refusal.fixed }
  @planted.swap_remove(plot) else fail Refusal.nothing_there
}

pub fn Plan.move(edit self, from: Plot, to: Plot) {
  claim succeeds == ((old @planted).has(from) and old @at(to) is none)

  // A move that's refused never loses the piece.
  claim if fails {
    identical(self, old self)
  } else {
    @at(to) == old @at(from) and @at(from) is none
  }

  claim every other: Plot {
    other == from or other == to or @at(other) == (old self).at(other)
  }

  if @at(to) is not none { fail Refusal.taken }
  piece = @dig_up(from)
  @place(to, piece)
}

pub fn Plan.turn_hedge(edit self, plot: Plot) {
  claim match (old @planted).get(plot) {
    some(:hedge(:left)) => @at(plot) == Piece.hedge(:right)
    some(:hedge(:right)) => @at(plot) == Piece.hedge(:left)
    else => identical(self, old self)
  }

  claim every other: Plot { other == plot or @at(other) == (old self).at(other) }

  some(:hedge(side)) = @planted.get(plot) else return
  @planted[plot] = :hedge(if side == :left { :right } else { :left })
}

// The same hill with just these pieces planted, or none if a player couldn't have done that.
pub fn Plan.replanted(self, pieces: Orchard) -> Plan? {
  claim (result is not none) == @has_room_for(pieces)
  claim if result is some(new) {
    new.planted == pieces and identical(new.fixed, @fixed) and identical(new.stock, @stock)
  }

  var plan = Plan(@fixed, @stock)
  for plot, piece in pieces {
    invariant every other: Plot {
      plan.planted.get(other) == if _rest.has(other) { none } else { pieces.get(other) }
    }

    invariant every supply: Supply {
      drawn(plan.planted, supply) + _rest.entry_list().count(later => draws_on(later.value, supply))
        == drawn(pieces, supply)
    }

    invariant identical(plan.fixed, @fixed) and identical(plan.stock, @stock)

    plan.place(plot, piece) catch _ { return none }
  }

  plan
}

// The same hill with those of the pieces that it has room for. Where the shed is too small, the
// first by letter, and then by number, are the ones that stay.
pub fn Plan.salvaged(self, pieces: Orchard) -> Plan {
  claim identical(result.fixed, @fixed) and identical(result.stock, @stock)
  claim every plot: Plot {
    result.planted.get(plot) == if @spares(pieces, plot) { pieces.get(plot) } else { none }
  }

  var plan = Plan(@fixed, @stock)
  for at, plot in all_plots {
    invariant identical(plan.fixed, @fixed) and identical(plan.stock, @stock)
    invariant every other: Plot {
      plan.planted.get(other)
        == if place_of(other) < at and @spares(pieces, other) { pieces.get(other) } else { none }
    }

    invariant every supply: Supply {
      drawn(plan.planted, supply) == min(@uncovered(pieces, at, supply), @stock.get(supply) else 0)
    }

    prove every other: Plot { (place_of(other) == at) == (other == plot) }
    prove every supply: Supply {
      @uncovered(pieces, at + 1, supply)
        == @uncovered(pieces, at, supply) + if @needs(pieces, plot, supply) { 1 } else { 0 }
    }

    piece = pieces.get(plot) else continue
    prove @spares(pieces, plot) == (plan.at(plot) is none and plan.remaining(piece) > 0)
    if plan.at(plot) is none and plan.remaining(piece) > 0 {
      spec before = plan.planted
      plan.place(plot, piece) catch _ { panic("a piece that has room was refused") }
      prove every supply: Supply {
        drawn(plan.planted, supply)
          == drawn(before, supply) + if draws_on(piece, supply) { 1 } else { 0 }
      }
    }
  }

  plan
}

// Where a plot comes, by letter and then by number.
spec fn place_of(plot: Plot) -> Int { plot.column * row_count + plot.row }

// A piece stays if its plot is free, and those of its kind that come before it leave one in the
// shed.
spec fn Plan.spares(self, pieces: Orchard, plot: Plot) -> Bool {
  piece = pieces.get(plot) else return false
  supply = supply_for(piece)
  not @fixed.has(plot) and @uncovered(pieces, place_of(plot), supply) < (@stock.get(supply) else 0)
}

// How many of the first so many plots need that supply.
spec fn Plan.uncovered(self, pieces: Orchard, plots: Int, supply: Supply) -> Int {
  all_plots[..plots].count(plot => @needs(pieces, plot, supply))
}

spec fn Plan.needs(self, pieces: Orchard, plot: Plot, supply: Supply) -> Bool {
  not @fixed.has(plot) and pieces.get(plot) is some(piece) and draws_on(piece, supply)
}
