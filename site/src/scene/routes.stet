// Turns each apple's path over the plots into a line in the picture, and times its roll along it.
import math { pi }
import ../rules/plots { Plot }
import ../rules/rolling { Tumble }
import ./perspective { Point, ground, scale_at }
import ./shapes { bough, seed_spot }

const seconds_per_hop = 0.3

// `track` is shared by a tree's apples that go the same way, and `rest` is this apple's own.
pub data Route { tumble: Tumble, track: List<Point>, rest: Point }

pub fn routes_of(tumbles: [Tumble]) -> List<Route> {
  var routes = List<Route>(), heap_sizes = Map<Plot, Int>()
  for tumble in tumbles {
    edit heap_size = heap_sizes.get_or_insert(tumble.end(), 0)
    spot = if tumble.fate == :grass { seed_spot(heap_size, 7.6) } else { Point { y: -10.0 } }
    heap_size += 1
    rest = ground(tumble.end()).moved(spot.x, spot.y * 0.7)
    routes.push(Route { tumble, track: track_of(tumble), rest })
  }

  routes
}

// Each variety keeps to a lane of its own, so that streams which meet can still be told apart.
fn track_of(tumble: Tumble) -> List<Point> {
  lane = (F64(Int(tumble.apple.variety)) - 2.5) * 7.0
  var track: List<Point> = [ground(tumble.apple.tree).moved(lane / 2.0, 22.0)]
  for plot in tumble.path[1..] { track.push(ground(plot).moved(lane, -12.0)) }

  track
}

// A tree lets go of its apples one by one, and each tree starts at a slightly different time.
fn Route.release(self) -> F64 {
  apple = @tumble.apple
  0.6 + 0.21 * F64(apple.number) + 0.13 * F64((apple.tree.column * 3 + apple.tree.row * 5) % 7)
}

// How many seconds into fall the apple comes to rest.
pub fn Route.arrival(self) -> F64 { @release() + seconds_per_hop * F64(@track.size + 1) }

pub fn Route.place_at(self, seconds: F64) -> Point {
  hops = max(0.0, (seconds - @release()) / seconds_per_hop)
  done = hops.floor().to_int_clamped(0, @track.size + 1)
  if done > @track.size { return @rest }

  part = hops - hops.floor()
  if done == 0 { return @on_the_bough().toward(@track[0], part * part) }
  on_ground = @track[done - 1].toward(@track.get(done) else @rest, part)
  on_ground.moved(0.0, -F64(6 + (@tumble.apple.number + done) % 3 * 4) * (part * pi).sin())
}

fn Route.on_the_bough(self) -> Point {
  (spot, scale) = (bough(@tumble.apple.number), scale_at(@tumble.apple.tree))
  ground(@tumble.apple.tree).moved(spot.x * scale, spot.y * scale)
}
