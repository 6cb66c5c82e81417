// Worked cases for calls that have little to work out. One that searched from every site of these
// grids would go past the limit on a test's time.

import hubs { Goal, Problem, place }
import ./samples { grid, road }

const side = 316
const middle = 50_086

test "asking how things stand gives the existing hub alone" {
  (goal, objective): (Goal, Int) = each(
    (:shortest_total(0), 15_777_248),
    (:shortest_worst(0), 316),
    (:cover_within(316), 0),
    (:most_in_range(budget: 0, range: 100), 79_655),
  )

  placement = place(Problem { ..grid(side), existing: [middle] }, goal)
  expect placement.objective == objective
  expect placement.new_sites().is_empty() and placement.swaps.is_empty()
}

test "a budget of 0 still opens a free site" {
  problem = Problem { ..road([1, 1, 1, 1]), existing: [0], prices: [1, 1, 1, 0, 1] }
  placement = place(problem, :most_in_range(budget: 0, range: 1))
  expect placement.new_sites() == [3] and placement.missed.is_empty()
}

test "a count of 0 is still refused if it leaves someone out" {
  problem = Problem { ..road([1]), demand: [1, 1, 1], existing: [0] }
  expect place(problem, :shortest_total(0)) fails :too_few_hubs(1)
}
