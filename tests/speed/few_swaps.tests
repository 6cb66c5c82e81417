// Checks that the shortest worst doesn't take more swaps than a problem calls for.

import hubs { place }
import ../samples { countryside, even_road }

test "a hub leaves a city for the middle of a long road in one swap" {
  var problem = even_road(101)
  problem.demand[0] = 1_000_000
  placement = place(problem, :shortest_worst(1))
  expect placement.new_sites() == [50]
  expect placement.swaps.size == 1
}

// Each swap costs a search from many sites, so their number has to go by the hubs, and not by how
// many nodes lie along the way.
test "the worst trip takes a few swaps for each hub, wherever the demand is" {
  (count, most_swaps) = each((1, 1), (2, 15), (3, 20))
  seed = each(0..20)
  expect place(countryside(seed, 40), :shortest_worst(count)).swaps.size <= most_swaps
}
