// Spring's part of the picture: the hives' ranges, the partners' threads, and the bees.
import ../board
import ../hands
import ../rules/orchard { Orchard, Piece }
import ../rules/plots { Plot, all_plots }
import ../rules/pollination { hives_near, is_in_range, partners_during }
import ../rules/varieties { Week }
import ./perspective { Point, corners, ground, line_through, outline }

pub view Ranges() {
  for plot, piece in board.orchard {
    if piece == :hive { <Range hive={plot}/> }
  }
  if hands.preview() is some((plot, :hive)) { <Range hive={plot}/> }
}

view Range(hive: Plot) {
  live reached = all_plots.filter(plot => is_in_range(hive, plot))

  <g id="range-{hive.name()}" class="range" class.pointed={hands.pointed == hive}>
    <path class="range-fill" d={@reached.map(plot => outline(plot)).join("")}/>
    <path class="range-edge" d={@reached.map(plot => outer_sides(hive, plot)).join("")}/>
  </g>
}

// The way to the neighbor beyond each side, in columns and half plots, clockwise from the top.
const sides = [(0, -2), (1, -1), (1, 1), (0, 2), (-1, 1), (-1, -1)]

fn outer_sides(hive: Plot, plot: Plot) -> Text {
  ends = corners(plot)
  var path = ""
  for i, (across, down) in sides {
    beyond = Plot.at(plot.column + across, (plot.depth() + down).floor_div(2))
    if beyond is some(neighbor) and is_in_range(hive, neighbor) { continue }
    path.add(line_through([ends[i], ends[(i + 1) % 6]]))
  }

  path
}

fn treetop(plot: Plot) -> Point { ground(plot).moved(0.0, -22.0) }

fn arc_between(partner: Plot, tree: Plot) -> Text {
  (from, to) = (treetop(partner), treetop(tree))
  peak = Point { x: (from.x + to.x) / 2.0, y: min(from.y, to.y) - 70.0 }
  "M{from.svg()}Q{peak.svg()} {to.svg()}"
}

// A thread from the tree that's pointed at to each of its partners.
pub view Threads(weeks: List<Week>) {
  tree = hands.pointed else return

  for partner in partners_during(board.orchard, tree, weeks) key partner.name() {
    <path id="thread-{partner.name()}" class="thread" d={arc_between(partner, tree)}/>
  }
}

// There's one bee for each tree that gets pollen in these weeks.
pub view Bees(weeks: List<Week>) {
  for i, tree in all_plots key i {
    partner = partners_during(board.orchard, tree, weeks).first() else continue
    hive = hives_near(board.orchard, tree).first_where(it => is_in_range(it, partner)) else continue
    <Bee
      id="bee-{tree.name()}"
      hive={treetop(hive)}
      partner={treetop(partner)}
      tree={treetop(tree)}
      slowness={1.0 + F64(i % 5) / 12.0}
    />
  }
}

// The style sheet flies it from its hive to the partner, on to the tree, and home again.
view Bee(hive: Point, partner: Point, tree: Point, slowness: F64, ...g) {
  <g
    ...
    class="bee"
    style.--hive="{hive.x}px {hive.y + 26.0}px"
    style.--partner="{partner.x}px {partner.y}px"
    style.--tree="{tree.x}px {tree.y}px"
    style.--slowness={slowness}
  >
    <g class="bobbing">
      <ellipse class="wing" cx="-1" cy="-5" rx="3" ry="4"/>
      <ellipse rx="6" ry="4" fill="#ffd23f" stroke="#3b2a1c"/>
      <path d="M-2-4v8M2-4v8" stroke="#3b2a1c" stroke-width="1.8"/>
    </g>
  </g>
}
