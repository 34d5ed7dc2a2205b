// The hill is a honeycomb of plots. Its columns run straight downhill, and every second one is set
// half a plot lower, so a plot has one neighbor below it and another down to each side.

pub const column_count = 11
pub const row_count = 7

pub type Column = Int where 0 <= it < column_count
pub type Row = Int where 0 <= it < row_count
pub data Plot { column: Column, row: Row }

// The three ways downhill.
pub table Heading | sideways: Int {
  left            | -1
  down            | 0
  right           | 1
}

// They're in the order of their names: A1, A2 and so on.
pub const all_plots: List<Plot> =
  List.filled_by(column_count * row_count, i => Plot { column: i / row_count, row: i % row_count })

claim every plot: Plot { all_plots.get(plot.column * row_count + plot.row) == plot }
claim all_plots.size == column_count * row_count

pub fn Plot.at(column: Int, row: Int) -> Plot? {
  Plot { column: try Column.of(column), row: try Row.of(row) }
}

// A letter for the column and a number for the row, such as "C4".
pub fn Plot.name(self) -> Text { "{Char(u8(@column) + 'A')}{@row + 1}" }

pub fn Plot.from_name(name: Str) -> Plot? {
  [letter, digit] = name.bytes else return none
  Plot.at(Int(letter) - 'A', Int(digit) - '1')
}

// How far the plot is below the hilltop, in half plots.
pub fn Plot.depth(self) -> Int { 2 * @row + @column % 2 }

// The honeycomb, as the claims know it. It shares nothing with the code that it judges. Columns A,
// C, E and so on are the high ones.
pub spec fn lies_toward(from: Plot, heading: Heading, to: Plot) -> Bool {
  row_beside = if from.column % 2 == 0 { from.row } else { from.row + 1 }
  match heading {
    :left => to.column == from.column - 1 and to.row == row_beside
    :down => to.column == from.column and to.row == from.row + 1
    :right => to.column == from.column + 1 and to.row == row_beside
  }
}

spec fn is_just_below(lower: Plot, upper: Plot) -> Bool {
  lies_toward(upper, :left, lower)
    or lies_toward(upper, :down, lower)
    or lies_toward(upper, :right, lower)
}

spec fn touches(one: Plot, other: Plot) -> Bool {
  is_just_below(one, other) or is_just_below(other, one)
}

// Whether a walk over the hill can get from one plot to the other in so many steps, or fewer.
pub spec fn is_within(steps: Int, from: Plot, to: Plot) -> Bool {
  if steps <= 0 { return steps == 0 and from == to }
  from == to or any next: Plot { touches(from, next) and is_within(steps - 1, next, to) }
}

// The next plot downhill, or none at the edge of the hill.
pub fn Plot.toward(self, heading: Heading) -> Plot? {
  // So it's none only where no plot lies that way.
  claim every next: Plot { (result == next) == lies_toward(self, heading, next) }
  claim if result is some(next) { next.depth() > @depth() and distance(self, next) == 1 }
  claim if result is some(next) { next.column == @column + heading.sideways }

  drop = if heading == :down { 1 } else { @column % 2 }
  Plot.at(@column + heading.sideways, @row + drop)
}

// The fewest steps from one plot to the other.
pub fn distance(from: Plot, to: Plot) -> Int {
  across = (from.column - to.column).abs()
  down = (from.depth() - to.depth()).abs()
  across + max(0, down - across) / 2
}

pub proof fn distance_is_the_shortest_walk(steps: Int, from: Plot, to: Plot) {
  claim (distance(from, to) <= steps) == is_within(steps, from, to)

  // No step brings a walker nearer by more than one, and some step always gains one.
  if steps > 0 {
    prove every next: Plot {
      (distance(next, to) <= steps - 1) == is_within(steps - 1, next, to)
    } by {
      distance_is_the_shortest_walk(steps - 1, next, to)
    }

    if from != to { some_step_gains_one(from, to) }
  }
}

proof fn some_step_gains_one(from: Plot, to: Plot) {
  require from != to
  claim any next: Plot {
    touches(from, next) and distance(next, to) == distance(from, to) - 1
  }

  next = step_nearer(from, to)
  prove touches(from, next) and distance(next, to) == distance(from, to) - 1
}

// A step to the side can only climb from a high column, and only drop from a low one.
spec fn step_nearer(from: Plot, to: Plot) -> Plot {
  column = if to.column < from.column {
    from.column - 1
  } else if to.column > from.column {
    from.column + 1
  } else {
    from.column
  }

  may_climb = column == from.column or from.column % 2 == 0
  may_drop = column == from.column or from.column % 2 == 1
  row = if to.row < from.row and may_climb {
    from.row - 1
  } else if to.row > from.row and may_drop {
    from.row + 1
  } else {
    from.row
  }

  Plot { column, row }
}
