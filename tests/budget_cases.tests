// Worked cases for prices, budgets and who is missed.

import hubs { Goal, Loss, Problem, Refusal, Trip, Worst, place }
import ./samples { even_road, road, villages }

const limit = 1_000_000_000_000_000_000

test "the range is a target, and cuts nobody off" {
  placement = place(villages(), :most_in_range(budget: 1, range: 3))
  expect placement.new_sites() == [3] and placement.cost == 1
  expect placement.objective == 5 and placement.missed == [1]
  expect placement.trips[1] == Trip { hub: 0, distance: 4 }
  expect placement.worst == Worst { node: 1, distance: 4 }
  expect placement.unserved().is_empty() and placement.total_trip == 180
  expect placement.hubs.map(hub => (hub.node, hub.loss.extra_missed)) == [(0, 10), (3, 65)]
  expect placement.hubs.all(hub => hub.loss.stranded.is_empty())
}

// The new sites, their cost, the objective and the missed nodes.
fn plan(problem: Problem, budget: Int, range: Int) -> (List<Int>, Int, Int, List<Int>) {
  placement = place(problem, :most_in_range(budget, range))
  (placement.new_sites(), placement.cost, placement.objective, placement.missed)
}

test "more money misses less, and what's left over stays unspent" {
  problem = villages([50, 2, 0, 9, 5])
  expect plan(problem, budget: 1, range: 3) == ([], 0, 70, [1, 2, 3, 4])
  expect plan(problem, budget: 7, range: 3) == ([1, 4], 7, 20, [2])
  expect plan(problem, budget: 100, range: 3) == ([1, 3], 11, 0, [])
}

test "one dear site beats two bargains, and whole pieces may go without" {
  problem = Problem { demand: [2, 2, 15], edges: [], prices: [1, 1, 10] }
  expect plan(problem, budget: 10, range: 0) == ([2], 10, 4, [0, 1])
  expect place(problem, :most_in_range(budget: 10, range: 0)).unserved() == [0, 1]
}

test "the site that looked best gives way to two that reach everyone" {
  problem = Problem { ..even_road(7), demand: [4, 0, 5, 0, 5, 0, 4], sites: :only([1, 3, 5]) }

  budget = each(2, 3)
  expect plan(problem, budget, range: 1) == ([1, 5], 2, 0, [])
  expect place(problem, :most_in_range(budget, range: 1)).trips[3] == Trip { hub: 1, distance: 2 }
}

test "the largest price and budget are accepted" {
  expect plan(villages([0, 0, 0, limit, 0]), budget: limit, range: 3) == ([1, 3], limit, 0, [])
}

test "a negative budget or range is refused" {
  expect plan(villages(), budget: -1, range: 3) fails :negative_goal
  expect plan(villages(), budget: 1, range: -1) fails :negative_goal
}

test "covering takes two cheap sites over one dear one" {
  plain = place(road([5, 5]), :cover_within(5))
  expect plain.new_sites() == [1] and plain.objective == 1

  priced = place(Problem { ..road([5, 5]), prices: [2, 9, 3] }, :cover_within(5))
  expect priced.new_sites() == [0, 2] and priced.objective == 5 and priced.cost == 5
}

test "a free site isn't opened unless it's needed" {
  goal: Goal = each(:cover_within(5), :most_in_range(budget: 1, range: 5))
  placement = place(Problem { ..road([5, 5]), prices: [0, 1, 9] }, goal)
  expect placement.new_sites() == [1] and placement.cost == 1
}

test "the shortest total takes the dear site, and says what it costs and what losing it would miss" {
  placement = place(Problem { ..road([5]), demand: [3, 4], prices: [1, 50] }, :shortest_total(1))
  expect placement.new_sites() == [1] and placement.cost == 50 and placement.objective == 15
  expect placement.missed.is_empty()
  expect placement.hubs[0].loss
    == Loss { stranded: [0, 1], extra_trip: 0, worst_trip: 0, extra_missed: 7 }
}

test "bad prices are refused under every goal" {
  goal: Goal = each(:shortest_worst(1), :shortest_total(1), :cover_within(3), :most_in_range(1, 3))
  expect place(villages([1, 1, 1, 1]), goal) fails :wrong_price_count
  expect place(villages([]), goal) fails :wrong_price_count
  expect place(villages([1, 1, -1, 1, 1]), goal) fails :negative_price(2)
  expect place(villages([limit, 1, 0, 0, 0]), goal) fails :prices_too_large
}

test "a refusal of prices says why" {
  expect "{Refusal.wrong_price_count}" == "the prices aren't one for each node"
  expect "{Refusal.negative_price(2)}" == "node 2 has a negative price"
  expect "{Refusal.prices_too_large}" == "the prices add up to over 10^18, so use larger units"
}
