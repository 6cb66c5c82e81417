// Draws each kind of call that has little to work out, with uneven lengths, demand and prices, and
// nodes in any order. A search across one of these grids from each of its sites would take minutes,
// and go past the limit on a test's time.

import hubs { Goal, Problem, place }
import random
import ./samples { beside, grid, shuffled, strays, uneven }

const side = 200

// No two nodes of an uneven grid are this far apart.
const generous = 2 * side * 9

fn any_seed() -> Int { each(0..3) }

// A grid that has one to three hubs.
fn served_grid(seed: Int) -> Problem {
  var rng = random.new(u64(seed))
  Problem { ..grid(side), existing: List.filled_by(1 + seed % 3, _ => rng.below(side * side)) }
}

test "with no hub to open or move, the answer is the existing hubs" {
  goal: Goal = each(
    :shortest_worst(0),
    :shortest_total(0),
    :cover_within(generous),
    :most_in_range(budget: 0, range: side),
  )

  seed = any_seed()
  problem = shuffled(uneven(served_grid(seed), seed), seed)
  placement = place(problem, goal)
  expect placement.hubs.map(hub => hub.node) == problem.existing.sorted()
  expect placement.swaps.is_empty()
}

test "new hubs that stray nodes need give the rest of the network nothing to work out" {
  goal: Goal = each(:shortest_worst(2), :shortest_total(2))
  seed = any_seed()
  problem = shuffled(uneven(beside(served_grid(seed), strays([1, 1])), seed), seed)
  placement = place(problem, goal)
  expect placement.hubs.all(hub => hub.is_existing or hub.users == [hub.node])
  expect placement.unserved().is_empty() and placement.swaps.is_empty()
}

test "money that buys no more of the grid leaves nothing to work out" {
  seed = any_seed()
  var problem = uneven(served_grid(seed), seed)
  problem.prices = problem.prices.map(prices => prices.map(price => price + 10))
  if edit problem.prices is some(prices) { prices[0] = 2 }

  placement = place(shuffled(problem, seed), :most_in_range(budget: 10, range: side))
  expect placement.cost <= 2 and placement.swaps.is_empty()
}
