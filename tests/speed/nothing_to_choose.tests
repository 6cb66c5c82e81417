// Checks that a call is quick if no hub could open or move on most of the network.

import hubs { Goal, Problem, place }
import random
import ../samples { beside, grid, shuffled, strays, uneven }
import ./grids { any_seed, drawn_side, even_side, generous, marked_up, middle }

test "asking how things stand gives the existing hub alone" {
  (goal, objective): (Goal, Int) = each(
    (:shortest_total(0), 15_777_248),
    (:shortest_worst(0), 316),
    (:cover_within(316), 0),
    (:most_in_range(budget: 0, range: 100), 79_655),
  )

  placement = place(Problem { ..grid(even_side), existing: [middle] }, goal)
  expect placement.objective == objective
  expect placement.new_sites().is_empty() and placement.swaps.is_empty()
}

// A grid that has one to three hubs.
fn served_grid(seed: Int) -> Problem {
  var rng = random.new(u64(seed))
  Problem {
    ..grid(drawn_side),
    existing: List.filled_by(1 + seed % 3, _ => rng.below(drawn_side * drawn_side)),
  }
}

test "with no hub to open or move, the answer is the existing hubs" {
  goal: Goal = each(
    :shortest_worst(0),
    :shortest_total(0),
    :cover_within(generous),
    :most_in_range(budget: 0, range: drawn_side),
  )

  seed = any_seed()
  problem = shuffled(uneven(served_grid(seed), seed), seed)
  placement = place(problem, goal)
  expect placement.hubs.map(hub => hub.node) == problem.existing.sorted()
  expect placement.swaps.is_empty()
}

test "new hubs that stray nodes need give the rest of the network nothing to work out" {
  goal: Goal = each(:shortest_worst(2), :shortest_total(2))
  seed = any_seed()
  problem = shuffled(uneven(beside(served_grid(seed), strays([1, 1])), seed), seed)
  placement = place(problem, goal)
  expect placement.hubs.all(hub => hub.is_existing or hub.users == [hub.node])
  expect placement.unserved().is_empty() and placement.swaps.is_empty()
}

test "money that buys no more of the grid leaves nothing to work out" {
  seed = any_seed()
  var problem = marked_up(uneven(served_grid(seed), seed), 10)
  if edit problem.prices is some(prices) { prices[0] = 2 }

  placement = place(shuffled(problem, seed), :most_in_range(budget: 10, range: drawn_side))
  expect placement.cost <= 2 and placement.swaps.is_empty()
}
