// The line under the hill, which explains the piece that's pointed at, or else the tool in hand.
import ../almanac { Season }
import ../board
import ../hands
import ../making
import ../rules/orchard { Piece }
import ../rules/plots { Plot }
import ../wording { describe_arrivals, describe_piece, describe_tree, title_of }

pub view FieldNote() {
  <p class="field-note" role="status">
    if almanac.is_running {
      {commentary(almanac.season)}
    } else if hands.pointed is some(plot) and board.orchard.get(plot) is some(piece) {
      <AboutPiece plot={plot} piece={piece}/>
    } else if hands.tool is :plant(piece) {
      <AboutTool piece={piece}/>
    } else {
      <strong>"Spade in hand. "</strong>
      if making.is_open {
        "Choose something to take off the ground."
      } else {
        "Choose something that you planted, and it goes back to the shed."
      }
    }
  </p>
}

view AboutTool(piece: Piece) {
  if board.plan.remaining(piece) > 0 {
    <strong>"{title_of(piece)} in hand. Choose a plot. "</strong>
    {describe_piece(piece)}
  } else {
    <strong>"{title_of(piece)}: none left in the shed. "</strong>
    "Pick something else, or drag what you've planted to another plot."
  }
}

view AboutPiece(plot: Plot, piece: Piece) {
  <strong>
    "{title_of(piece)} at {plot.name()}" if board.plan.fixed.has(plot) { ", here to stay" } ". "
  </strong>
  match piece {
    :tree(variety) => "{describe_tree(board.orchard, plot, variety)}"
    else => "{describe_piece(piece)}"
  }
  if describe_arrivals(board.harvest, plot) is some(arrivals) { " {arrivals}" }
}

table commentary(season: Season) -> Str {
  :spring => "Each variety blooms in its turn, and the bees look for partners near their hives."
  :summer => "Whatever the bees pollinated is ripening."
  :fall   => "Down they come. Each apple rolls into one press, or stays in the grass."
}
