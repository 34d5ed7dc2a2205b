// Fall's part of the picture: the ways that the apples will roll, and where they'll lie.
import ../board
import ../hands
import ../rules/plots { Plot }
import ../rules/varieties { Variety }
import ./fruit { AppleShape }
import ./perspective { Point, line_through }
import ./routes { Route }

pub view Tracks() {
  // Many apples take each path, and one line does for them all.
  live distinct = Map.of(board.routes, route => (route.tumble.path, route)).values()

  <path class="worn-grass" d={@distinct.map(route => line_through(route.track)).join("")}/>
  for route in @distinct key name_path(route.tumble.path) { <Track route={route}/> }
}

fn name_path(path: [Plot]) -> Text { path.map(plot => plot.name()).join("-") }

view Track(route: Route) {
  <path
    id="track-{name_path(route.tumble.path)}"
    class="track is-{route.tumble.apple.variety.name}"
    class.pointed={hands.pointed is some(plot) and route.tumble.path.has(plot)}
    d={line_through(route.track)}
  />
}

pub view Windfalls() {
  for i, route in board.routes key i {
    if route.tumble.fate == :grass {
      <LooseApple variety={route.tumble.apple.variety} place={route.rest}/>
    }
  }
}

// Every apple, so many seconds into fall. One that has gone into a press is no longer drawn.
pub view Tumbling(seconds: F64) {
  for i, route in board.routes key i {
    if route.tumble.fate == :grass or seconds < route.arrival() {
      <LooseApple variety={route.tumble.apple.variety} place={route.place_at(seconds)}/>
    }
  }
}

view LooseApple(variety: Variety, place: Point) {
  // It turns as it travels, which is what makes it seem to roll.
  turn = (place.x + place.y) * 4.0

  <g
    class="loose-apple is-{variety.name}"
    transform="translate({place.svg()}) rotate({turn.to_fixed(0)}) scale(0.72)"
  >
    <AppleShape variety={variety}/>
  </g>
}
