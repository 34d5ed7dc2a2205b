import ../rules/harvest { gather }
import ../rules/helpers { at }
import ../rules/hills { Original }
import ./perspective { plot_at }

test "once it has dropped, an apple is seen to cross just the plots of its path" {
  var plan = Original.home_farm.hill().first_plan()

  // With this hedge turned, some of the apples end in the grass.
  if each(false, true) { plan.turn_hedge(at("F5")) }
  for route in routes_of(gather(plan.orchard()).tumbles) {
    landings =
      List.filled_by(route.track.size, hop => route.release() + seconds_per_hop * F64(hop + 1))
    expect landings.filter_map(seconds => plot_at(route.place_at(seconds))) == route.tumble.path
    expect plot_at(route.place_at(route.arrival() + 9.0)) == route.tumble.end()
  }
}
