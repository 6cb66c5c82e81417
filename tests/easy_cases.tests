// Worked cases for calls that have little to work out. One that searched from every site of these
// grids would go past the limit on a test's time.

import hubs { Goal, Problem, Worst, place }
import ./samples { beside, even_road, grid, lived_in, strays }

const side = 316
const middle = 50_086

test "asking how things stand gives the existing hub alone" {
  (goal, objective): (Goal, Int) = each(
    (:shortest_total(0), 15_777_248),
    (:shortest_worst(0), 316),
    (:cover_within(316), 0),
    (:most_in_range(budget: 0, range: 100), 79_655),
  )

  placement = place(Problem { ..grid(side), existing: [middle] }, goal)
  expect placement.objective == objective
  expect placement.new_sites().is_empty() and placement.swaps.is_empty()
}

test "empty country around a town changes nothing" {
  set_time_limit(120s)
  problem = lived_in(grid(side), node => node / side >= 216 and node % side >= 216)
  placement = place(problem, :shortest_total(500))
  expect placement.swaps.size == 335 and placement.objective == 20_753
  expect placement.worst == Worst { node: 92_172, distance: 5 }

  town = List.filled_by(side * side, node => node).filter(node => problem.demand[node] > 0)
  expect placement == place(Problem { ..problem, sites: :only(town) }, :shortest_total(500))
}

test "a piece where nobody lives changes nothing" {
  alone = even_road(1000)
  placement = place(beside(alone, lived_in(grid(100), _ => false)), :shortest_total(10))
  expect placement.swaps.size == 372 and placement.objective == 25_001
  expect placement.unserved() == List.filled_by(10_000, at => 1000 + at)

  expected = place(alone, :shortest_total(10))
  expect placement.hubs == expected.hubs and placement.swaps == expected.swaps
}

fn any_limit() -> Int? { each(none, 0) }

test "covering with a generous range opens one hub" {
  placement = place(grid(side), :cover_within(1000), any_limit())
  expect placement.new_sites() == [0] and placement.cost == 1 and placement.swaps.is_empty()
}

test "covering with a generous range opens the cheapest site" {
  prices = List.filled_by(side * side, node => if node == middle { 2 } else { 5 })
  placement = place(Problem { ..grid(side), prices }, :cover_within(1000), any_limit())
  expect placement.new_sites() == [middle] and placement.cost == 2 and placement.swaps.is_empty()
}

const stray = side * side

fn grid_and_stray() -> Problem { beside(grid(side), strays([1])) }

test "a stray node that isn't permitted is just missed" {
  problem = Problem { ..grid_and_stray(), sites: :only(List.filled_by(stray, node => node)) }
  goal: Goal = each(:most_in_range(budget: 1, range: 1000), :cover_within(1000))
  placement = place(problem, goal, any_limit())
  expect placement.new_sites() == [0] and placement.swaps.is_empty() and placement.objective == 1
  expect placement.missed == [stray] and placement.unserved() == [stray]
}

test "a stray node that's permitted is missed on a budget of 1" {
  placement = place(grid_and_stray(), :most_in_range(budget: 1, range: 1000), any_limit())
  expect placement.new_sites() == [0] and placement.missed == [stray]
}

test "a stray node that's permitted gets a hub if there's money for it" {
  goal: Goal = each(:most_in_range(budget: 2, range: 1000), :cover_within(1000))
  placement = place(grid_and_stray(), goal, any_limit())
  expect placement.new_sites() == [0, stray] and placement.missed.is_empty()
}
