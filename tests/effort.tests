// Checks that the search doesn't take more steps than a problem calls for.

import hubs { place }
import ./samples { road }

test "a hub leaves a city for the middle of a long road in one swap" {
  var problem = road(List.filled(100, 1))
  problem.demand[0] = 1_000_000
  placement = place(problem, :shortest_worst(1))
  expect placement.new_sites() == [50]
  expect placement.swaps.size == 1
}
