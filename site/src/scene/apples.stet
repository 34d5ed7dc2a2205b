// Fall's part of the picture: the ways that the apples will roll, and where they'll lie.
import ../game
import ../hands
import ../rules/plots { Plot }
import ../rules/varieties { Variety }
import ./perspective { Point, line_through }
import ./routes { Route }

pub view Tracks() {
  // Many apples take each path, and one line does for them all.
  live distinct = Map.of(game.routes, route => (route.tumble.path, route)).values()

  <path class="worn-grass" d={@distinct.map(route => line_through(route.track)).join("")}/>
  for route in @distinct key name_path(route.tumble.path) { <Track route={route}/> }
}

fn name_path(path: [Plot]) -> Text { path.map(plot => plot.name()).join("-") }

view Track(route: Route) {
  <path
    id="track-{name_path(route.tumble.path)}"
    class="track is-{route.tumble.apple.variety.name}"
    class.pointed={hands.pointed is some(plot) and route.tumble.path.has(plot)}
    d={line_through(route.track)}
  />
}

pub view Windfalls() {
  for i, route in game.routes key i {
    if route.tumble.fate == :grass {
      <LooseApple variety={route.tumble.apple.variety} place={route.rest}/>
    }
  }
}

view LooseApple(variety: Variety, place: Point) {
  // It turns as it travels, which is what makes it seem to roll.
  <g
    class="loose-apple is-{variety.name}"
    transform="translate({place.svg()}) rotate({((place.x + place.y) * 4.0).to_fixed(0)})"
  >
    <circle r="6"/>
    <path d="M0-3.5l1.5-5"/>
  </g>
}
