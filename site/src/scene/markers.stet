// The letters of the columns and the numbers of the rows, which are drawn over the pieces.
import ../rules/plots { all_plots, row_count }
import ./perspective { ground, height }

// The letters are in one line, below any tag.
pub view Markers() {
  for i, plot in all_plots key i {
    if plot.row == row_count - 1 {
      <text class="marker letter" x={ground(plot, down: 1.32).x} y={height - 18.0}>
        {plot.name()[..1]}
      </text>
    }
    if plot.column == 0 {
      <text
        class="marker"
        class.by-margin={plot.row < row_count - 1}
        transform="translate({ground(plot, across: -0.84).svg()})"
      >
        {plot.row + 1}
      </text>
    }
  }
}
