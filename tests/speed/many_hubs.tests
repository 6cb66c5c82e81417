// Checks that a call is quick if very many hubs exist, or would be needed.

import hubs { Goal, Problem, place }
import random
import ../samples { even_road, lane }

// With this many nodes, work for each hub at each site would go past the limit on a test's steps.
const many = 200_000

test "one more hub is placed quickly among very many that exist" {
  existing = List.filled_by(many / 2, at => 2 * at)
  placement = place(Problem { ..even_road(many), existing }, :shortest_total(1))
  expect placement.new_sites() == [1] and placement.total_trip == many / 2 - 1
}

test "a network in very many pieces is refused quickly" {
  problem = Problem { demand: List.filled(many, 1), edges: [] }
  expect place(problem, :shortest_total(1)) fails :too_few_hubs(needed) and needed == many
}

test "no goal is slowed by the hubs that exist" {
  goal: Goal =
    each(:shortest_worst(3), :shortest_total(3), :cover_within(45), :most_in_range(3, 10))
  var rng = random.new(1)
  existing = List.filled_by(many / 2, _ => rng.below(many))
  placement = place(Problem { ..lane(1, many, gaps: 0), existing }, goal)
  expect not placement.new_sites().is_empty() and placement.unserved().is_empty()
}

test "no refusal is slowed by the hubs that it would take" {
  goal: Goal = each(:shortest_worst(3), :shortest_total(3))
  problem = lane(1, many, gaps: 50)

  // A lane has no loops, so each of its edges leaves one piece fewer.
  expect place(problem, goal) fails :too_few_hubs(needed) and needed == many - problem.edges.size
}
