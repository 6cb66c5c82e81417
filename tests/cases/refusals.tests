// Worked cases for the calls that are refused, and what they're told.

import hubs { Edge, Goal, Problem, Refusal, place }
import ../samples { highest_price, road, villages }

fn any_goal() -> Goal {
  each(:shortest_worst(1), :shortest_total(1), :cover_within(3), :most_in_range(1, 3))
}

test "a negative budget or range is refused" {
  expect place(villages(), :most_in_range(budget: -1, range: 3)) fails :negative_goal
  expect place(villages(), :most_in_range(budget: 1, range: -1)) fails :negative_goal
}

test "bad prices are refused under every goal" {
  goal = any_goal()
  expect place(villages([1, 1, 1, 1]), goal) fails :wrong_price_count
  expect place(villages([]), goal) fails :wrong_price_count
  expect place(villages([1, 1, -1, 1, 1]), goal) fails :negative_price(2)
  expect place(villages([highest_price, 1, 0, 0, 0]), goal) fails :prices_too_large
}

test "a refusal of prices says why" {
  expect "{Refusal.wrong_price_count}" == "the prices aren't one for each node"
  expect "{Refusal.negative_price(2)}" == "node 2 has a negative price"
  expect "{Refusal.prices_too_large}" == "the prices add up to over 10^18, so use larger units"
}

test "a negative limit is refused under every goal" {
  goal = any_goal()
  expect place(villages(), goal, max_swaps: each(-1, Int.min_value())) fails :negative_swap_limit
  expect "{Refusal.negative_swap_limit}" == "the limit on swaps is negative"
}

test "too few hubs are refused with a limit too" {
  islands = Problem { demand: [1, 1, 1], edges: [] }
  expect place(islands, :shortest_total(2), max_swaps: 0) fails :too_few_hubs(3)
}

test "a count of 0 is still refused if it leaves someone out" {
  problem = Problem { ..road([1]), demand: [1, 1, 1], existing: [0] }
  expect place(problem, :shortest_total(0)) fails :too_few_hubs(1)
}

fn refusal_of(problem: Problem, count: Int, max_swaps: Int? = none) -> Text? {
  _ = place(problem, :shortest_total(count), max_swaps) catch refusal { return "{refusal}" }
  none
}

test "a call with several faults is told of them in order" {
  var problem = Problem {
    demand: [1, -1],
    edges: [Edge { from: 0, to: 5, length: -1 }],
    prices: [1],
  }

  expect refusal_of(problem, count: -1, max_swaps: -1) == "the limit on swaps is negative"
  expect refusal_of(problem, count: -1) == "there's no node 5"

  problem.edges[0].to = 1
  expect refusal_of(problem, count: -1) == "the edge from 0 to 1 has a negative length"

  problem.edges[0].length = 1
  expect refusal_of(problem, count: -1) == "node 1 has a negative demand"

  problem.demand[1] = 1
  expect refusal_of(problem, count: -1)
    == "the goal's number of hubs, budget or distance is negative"
  expect refusal_of(problem, count: 1) == "the prices aren't one for each node"

  problem.prices = [1, 1]
  expect refusal_of(problem, count: 1) is none
}

test "a loop that nobody uses counts toward the total length" {
  var problem = road([1])
  problem.edges.push(Edge { from: 1, to: 1, length: 499_999_999_999_999_999 })
  placement = place(problem, :shortest_total(1))
  expect placement.new_sites() == [0] and placement.total_trip == 1

  problem.edges[1].length += 1
  expect refusal_of(problem, count: 1)
    == "the total length times the total demand is over 10^18, so use larger units"
}
