// The hill is a honeycomb of plots. Its columns run straight downhill, and every second one is set
// half a plot lower, so a plot has one neighbor below it and another down to each side.

pub const column_count = 11
pub const row_count = 7

pub type Column = Int where 0 <= it < column_count
pub type Row = Int where 0 <= it < row_count
pub data Plot { column: Column, row: Row }

// The three ways downhill.
pub table Heading | sideways: Int {
  left            | -1
  down            | 0
  right           | 1
}

// They're in the order of their names: A1, A2 and so on.
pub const all_plots: List<Plot> =
  List.filled_by(column_count * row_count, i => Plot { column: i / row_count, row: i % row_count })

pub fn Plot.at(column: Int, row: Int) -> Plot? {
  Plot { column: try Column.of(column), row: try Row.of(row) }
}

// A letter for the column and a number for the row, such as "C4".
pub fn Plot.name(self) -> Text { "{Char(u8(@column) + 'A')}{@row + 1}" }

pub fn Plot.from_name(name: Str) -> Plot? {
  [letter, digit] = name.bytes else return none
  Plot.at(Int(letter) - 'A', Int(digit) - '1')
}

// How far the plot is below the hilltop, in half plots.
pub fn Plot.depth(self) -> Int { 2 * @row + @column % 2 }

// The next plot downhill, or none at the edge of the hill.
pub fn Plot.toward(self, heading: Heading) -> Plot? {
  claim if result is some(next) { next.depth() > @depth() and distance(self, next) == 1 }
  claim if result is some(next) { next.column == @column + heading.sideways }

  drop = if heading == :down { 1 } else { @column % 2 }
  Plot.at(@column + heading.sideways, @row + drop)
}

// The fewest steps from one plot to the other.
pub fn distance(from: Plot, to: Plot) -> Int {
  across = (from.column - to.column).abs()
  down = (from.depth() - to.depth()).abs()
  across + max(0, down - across) / 2
}
