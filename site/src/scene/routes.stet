// Turns each apple's path over the plots into a line in the picture.
import ../rules/plots { Plot }
import ../rules/rolling { Tumble }
import ./perspective { Point, ground }
import ./shapes { seed_spot }

// `track` is shared by a tree's apples that go the same way, and `rest` is this apple's own.
pub data Route { tumble: Tumble, track: List<Point>, rest: Point }

pub fn routes_of(tumbles: [Tumble]) -> List<Route> {
  var routes = List<Route>(), heap_sizes = Map<Plot, Int>()
  for tumble in tumbles {
    edit heap_size = heap_sizes.get_or_insert(tumble.end(), 0)
    spot = if tumble.fate == :grass { seed_spot(heap_size, 6.4) } else { Point { y: -10.0 } }
    heap_size += 1
    rest = ground(tumble.end()).moved(spot.x, spot.y * 0.7)
    routes.push(Route { tumble, track: track_of(tumble), rest })
  }

  routes
}

// Each variety keeps to a lane of its own, so that streams which meet can still be told apart.
fn track_of(tumble: Tumble) -> List<Point> {
  lane = (F64(Int(tumble.apple.variety)) - 2.5) * 7.0
  var track: List<Point> = [ground(tumble.apple.tree).moved(lane / 2.0, 22.0)]
  for plot in tumble.path[1..] { track.push(ground(plot).moved(lane, -12.0)) }

  track
}
