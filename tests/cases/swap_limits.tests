// Worked cases for a limit on swaps.

import hubs { Problem, Swap, Worst, place }
import ../samples { even_road, road, villages }

test "a limit of 0 gives the first plan, with its own figures" {
  first = place(villages(), :shortest_worst(1), max_swaps: 0)
  expect first.new_sites() == [4] and first.swaps.is_empty()
  expect first.worst == Worst { node: 2, distance: 5 } and first.total_trip == 135

  next = place(villages(), :shortest_worst(1), max_swaps: 1)
  expect next.swaps == [Swap { opened: 3, closed: [4], before: 5, after: 4 }]
  expect next.total_trip == 180
}

test "the shortest total stops at its limit" {
  first = place(even_road(5), :shortest_total(1), max_swaps: 0)
  expect first.new_sites() == [0] and first.objective == 10

  next = place(even_road(5), :shortest_total(1), max_swaps: 1)
  expect next.new_sites() == [1] and next.objective == 7
  expect next.worst == Worst { node: 4, distance: 3 }
}

test "a limit that's high enough changes nothing" {
  placement = place(even_road(5), :shortest_total(1), max_swaps: each(2, 3, Int.max_value()))
  expect placement == place(even_road(5), :shortest_total(1))
  expect placement.new_sites() == [2] and placement.objective == 6 and placement.swaps.size == 2
}

test "a swap that closes two hubs counts as one" {
  problem = Problem { ..even_road(6), prices: [8, 1, 2, 3, 6, 5] }
  plans = [0, 1, 2].map(limit => place(problem, :cover_within(1), max_swaps: limit))
  expect plans.map(plan => plan.new_sites()) == [[1, 3, 5], [1, 2, 5], [1, 4]]
  expect plans.map(plan => plan.cost) == [9, 8, 7]
  expect plans[2].swaps[1] == Swap { opened: 4, closed: [2, 5], before: 8, after: 7 }
}

test "a budget stops at its limit, and says who is missed then" {
  problem = Problem { ..even_road(6), demand: [2, 3, 1, 6, 3, 1] }
  plans = [0, 1, 2].map(limit => place(problem, :most_in_range(2, 1), max_swaps: limit))
  expect plans.map(plan => plan.new_sites()) == [[2, 4], [0, 4], [1, 4]]
  expect plans.map(plan => plan.missed) == [[0], [2], []]
  expect plans.map(plan => plan.objective) == [2, 1, 0]
  expect plans[1].hubs.map(hub => hub.loss.extra_missed) == [5, 10]
}

test "a long road gets a rough plan without its thousands of swaps" {
  (limit, objective) = each((0, 2_929_062), (10, 2_922_897))
  placement = place(even_road(10_000), :shortest_total(10), max_swaps: limit)
  expect placement.swaps.size == limit and placement.objective == objective
}

test "covering leaves no spare hub with a limit of 0" {
  // Node 0 is bought first, for its low price, and then node 1 makes it spare.
  problem = Problem { ..even_road(3), prices: [1, 4, 9] }
  expect place(problem, :cover_within(1)).swaps
    == [Swap { opened: none, closed: [0], before: 5, after: 4 }]

  placement = place(problem, :cover_within(1), max_swaps: 0)
  expect placement.new_sites() == [1] and placement.cost == 4 and placement.swaps.is_empty()
}

test "covering closes the hubs that are still spare in its last swap" {
  problem = Problem { ..road([1, 1, 9, 1, 1]), prices: [1, 4, 9, 2, 7, 9] }
  expect place(problem, :cover_within(1)).swaps.map(swap => swap.closed) == [[3], [0]]

  placement = place(problem, :cover_within(1), max_swaps: 1)
  expect placement.new_sites() == [1, 4] and placement.cost == 11
  expect placement.swaps == [Swap { opened: none, closed: [3, 0], before: 14, after: 11 }]
}

test "covering closes a hub that its last swap makes spare" {
  problem = Problem { ..even_road(5), prices: [4, 7, 3, 2, 1] }
  expect place(problem, :cover_within(1)).swaps.map(swap => swap.closed) == [[2], [4]]
  expect place(problem, :cover_within(1), max_swaps: 1).swaps
    == [Swap { opened: 3, closed: [2, 4], before: 8, after: 6 }]
}
