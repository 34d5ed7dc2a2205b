import ./helpers { at }

test "every plot has a name of its own" {
  expect all_plots.size == 77
  for plot in all_plots { expect Plot.from_name(plot.name()) == plot }
  expect at("C4") == Plot { column: 2, row: 3 }
}

expect Plot.from_name(each("", "A", "A0", "A8", "L1", "a1", "A11", "é")) is none

test "every second column is half a plot lower" {
  expect Heading.all.filter_map(way => at("C3").toward(way)?.name()) == ["B3", "C4", "D3"]
  expect Heading.all.filter_map(way => at("D3").toward(way)?.name()) == ["C4", "D4", "E4"]
  expect Heading.all.filter_map(way => at("A7").toward(way)?.name()) == ["B7"]
}

fn are_neighbors(a: Plot, b: Plot) -> Bool {
  Heading.all.any(way => a.toward(way) == b or b.toward(way) == a)
}

test "distance counts the steps of the shortest walk" {
  neighbors = Map.of(all_plots, plot => (plot, all_plots.filter(it => are_neighbors(plot, it))))
  for start in all_plots {
    var reached = Set.of([start])
    for steps in 0..12 {
      expect reached == Set.of(all_plots.filter(plot => distance(start, plot) <= steps))
      for near in copy reached {
        for next in neighbors[near] { reached.add(next) }
      }
    }
  }
}
