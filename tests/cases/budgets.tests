// Worked cases for plans on a budget, and who they miss.

import hubs { Problem, Trip, Worst, place }
import ../samples { even_road, highest_price, villages }

test "the range is a target, and cuts nobody off" {
  placement = place(villages(), :most_in_range(budget: 1, range: 3))
  expect placement.new_sites() == [3] and placement.cost == 1
  expect placement.objective == 5 and placement.missed == [1]
  expect placement.trips[1] == Trip { hub: 0, distance: 4 }
  expect placement.worst == Worst { node: 1, distance: 4 }
  expect placement.unserved().is_empty() and placement.total_trip == 180
  expect placement.hubs.map(hub => (hub.node, hub.loss.extra_missed)) == [(0, 10), (3, 65)]
  expect placement.hubs.all(hub => hub.loss.stranded.is_empty())
}

// The new sites, their cost, the objective and the missed nodes.
fn plan(problem: Problem, budget: Int, range: Int) -> (List<Int>, Int, Int, List<Int>) {
  placement = place(problem, :most_in_range(budget, range))
  (placement.new_sites(), placement.cost, placement.objective, placement.missed)
}

test "more money misses less, and what's left over stays unspent" {
  problem = villages([50, 2, 0, 9, 5])
  expect plan(problem, budget: 1, range: 3) == ([], 0, 70, [1, 2, 3, 4])
  expect plan(problem, budget: 7, range: 3) == ([1, 4], 7, 20, [2])
  expect plan(problem, budget: 100, range: 3) == ([1, 3], 11, 0, [])
}

test "one dear site beats two bargains, and whole pieces may go without" {
  problem = Problem { demand: [2, 2, 15], edges: [], prices: [1, 1, 10] }
  expect plan(problem, budget: 10, range: 0) == ([2], 10, 4, [0, 1])
  expect place(problem, :most_in_range(budget: 10, range: 0)).unserved() == [0, 1]
}

test "the site that looked best gives way to two that reach everyone" {
  problem = Problem { ..even_road(7), demand: [4, 0, 5, 0, 5, 0, 4], sites: :only([1, 3, 5]) }

  budget = each(2, 3)
  expect plan(problem, budget, range: 1) == ([1, 5], 2, 0, [])
  expect place(problem, :most_in_range(budget, range: 1)).trips[3] == Trip { hub: 1, distance: 2 }
}

test "the largest price and budget are accepted" {
  expect plan(villages([0, 0, 0, highest_price, 0]), budget: highest_price, range: 3)
    == ([1, 3], highest_price, 0, [])
}

test "a budget of 0 still opens a free site" {
  problem = Problem { ..even_road(5), existing: [0], prices: [1, 1, 1, 0, 1] }
  placement = place(problem, :most_in_range(budget: 0, range: 1))
  expect placement.new_sites() == [3] and placement.missed.is_empty()
}
