import ./harvest { gather }
import ./helpers { solution_to }
import ./orders { Ribbon, ribbon_for }

test "every hill can be played for a gold ribbon, and none starts with a ribbon" {
  for hill in Hill.all {
    solved = read_plan(hill, solution_to(hill)) else panic("the solution doesn't fit the hill")
    expect (hill, ribbon_for(orders_of(hill), gather(solved.orchard())))
      == (hill, some(Ribbon.gold))
    expect ribbon_for(orders_of(hill), gather(first_plan(hill).orchard())) is none
  }
}

test "no hill has two orders that one blend could fill" {
  for hill in Hill.all {
    tastes = orders_of(hill).map(order => order.taste)
    expect Set.of(tastes).size == tastes.size
  }
}
