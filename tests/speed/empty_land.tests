// Checks that land where nobody lives neither slows a call nor changes its plan.

import hubs { Goal, Problem, Worst, place }
import random
import ../samples { beside, even_road, grid, lane, lived_in, shuffled, uneven }
import ./grids { any_seed, drawn_side, even_side }

test "empty country around a town changes nothing" {
  set_time_limit(120s)
  problem = lived_in(grid(even_side), node => node / even_side >= 216 and node % even_side >= 216)
  placement = place(problem, :shortest_total(500))
  expect placement.swaps.size == 335 and placement.objective == 20_753
  expect placement.worst == Worst { node: 92_172, distance: 5 }

  town =
    List.filled_by(even_side * even_side, node => node).filter(node => problem.demand[node] > 0)
  expect placement == place(Problem { ..problem, sites: :only(town) }, :shortest_total(500))
}

test "a piece where nobody lives changes nothing" {
  alone = even_road(1000)
  placement = place(beside(alone, lived_in(grid(100), _ => false)), :shortest_total(10))
  expect placement.swaps.size == 372 and placement.objective == 25_001
  expect placement.unserved() == List.filled_by(10_000, at => 1000 + at)

  expected = place(alone, :shortest_total(10))
  expect placement.hubs == expected.hubs and placement.swaps == expected.swaps
}

// A town of 30 by 30, somewhere in a grid that's otherwise empty. Hubs are permitted in the town,
// and up to `margin` blocks from it.
fn town_in_country(seed: Int, margin: Int) -> Problem {
  var rng = random.new(u64(seed))
  (top, left) = (rng.below(drawn_side - 30), rng.below(drawn_side - 30))
  blocks_away = List.filled_by(drawn_side * drawn_side, node => {
    (row, column) = (node / drawn_side - top, node % drawn_side - left)
    max(max(-row, row - 29), max(-column, column - 29))
  })

  sites = List
    .filled_by(drawn_side * drawn_side, node => node)
    .filter(node => blocks_away[node] <= margin)
  Problem { ..lived_in(grid(drawn_side), node => blocks_away[node] <= 0), sites: :only(sites) }
}

test "empty country gives the plan that a trimmed map does" {
  goal: Goal = each(:shortest_worst(60), :shortest_total(60))
  seed = any_seed()
  whole = uneven(town_in_country(seed, margin: drawn_side), seed)
  trimmed = uneven(town_in_country(seed, margin: 10), seed)
  expect place(shuffled(whole, seed), goal) == place(shuffled(trimmed, seed), goal)
}

test "a piece where nobody lives gives the plan that's made without it" {
  goal: Goal = each(:shortest_worst(10), :shortest_total(10))
  seed = any_seed()
  problem = uneven(beside(lane(seed, 500, gaps: 0), lived_in(grid(drawn_side), _ => false)), seed)
  trimmed = Problem { ..problem, sites: :only(List.filled_by(500, node => node)) }
  expect place(shuffled(problem, seed), goal) == place(shuffled(trimmed, seed), goal)
}
