// Runs each goal on an uneven network of 10,000 nodes, with and without a limit on swaps, and
// audits all of each answer.

import hubs { Edge, Goal, Problem }
import random
import ./support/audit { Audit, Mismatch }

const side = 100
const price_step = 20_000_000_000_000

// A grid that two rivers cut into four pieces. The largest has the existing hubs, and the smallest
// has no sites. Some streets have no length or a twin, and a third of the nodes have no demand.
// Its total length times its total demand is nine tenths of the limit.
fn county() -> Problem {
  var rng = random.new(1), edges = List<Edge>(), sites = List<Int>()
  for node in 0..side * side {
    (row, column) = (node / side, node % side)
    var neighbors = List<Int>()
    if column != 0 and column != 70 { neighbors.push(node - 1) }
    if row != 0 and row != 80 { neighbors.push(node - side) }
    for to in neighbors {
      edges.push(Edge { from: node, to, length: rng.below(20) * 1000 })
      if rng.below(20) == 0 {
        edges.push(Edge { from: to, to: node, length: rng.below(20_000) })
      }
    }

    if rng.below(50) == 0 and (row < 80 or column < 70) { sites.push(node) }
  }

  demand = List.filled_by(side * side, _ => max(rng.below(150) - 49, 0) * 14_000)
  Problem { demand, edges, sites: :only(sites), existing: [1010, 5050, 1010] }
}

// A tenth of the nodes are free, and the prices add up to about nine tenths of their limit.
fn with_prices(problem: Problem) -> Problem {
  var rng = random.new(2)
  Problem { ..problem, prices: List.filled_by(side * side, _ => rng.below(10) * price_step) }
}

fn check(problem: Problem, goal: Goal) {
  placement = hubs.place(problem, goal)
  if placement.swaps.is_empty() {
    fail Mismatch { what: "this test, which has no swap to check" }
  }

  audit = Audit(problem, goal)
  audit.check(placement)
  audit.check_no_swap_is_left(placement)

  for limit in [0, placement.swaps.size.ceil_div(2)] {
    rough = hubs.place(problem, goal, max_swaps: limit)
    if rough.swaps.size != limit { fail Mismatch { what: "the swaps for a limit of {limit}" } }
    audit.check(rough)
  }

  if hubs.place(problem, goal, max_swaps: placement.swaps.size) != placement {
    fail Mismatch { what: "a limit that's just high enough" }
  }
}

fn hubs_needed(problem: Problem, goal: Goal) -> Int? {
  _ = hubs.place(problem, goal) catch :too_few_hubs(needed) { return needed }
  none
}

fn main() -> u8 {
  problem = county()
  calls: List<(Problem, Goal)> = [
    (problem, :shortest_worst(20)),
    (problem, :shortest_total(20)),
    (problem, :cover_within(90_000)),
    (problem, :most_in_range(budget: 20, range: 90_000)),
    (with_prices(problem), :cover_within(90_000)),
    (with_prices(problem), :most_in_range(budget: 40 * price_step, range: 90_000)),
  ]

  for (given, goal) in calls {
    check(given, goal) catch Mismatch(mismatch) {
      Log.line("{goal}: something is wrong with {mismatch.what}")
      return 1
    }
  }

  with_one = hubs_needed(problem, :shortest_worst(1))
  with_two = hubs_needed(problem, :shortest_total(2))
  if with_one != 2 or with_two is not none {
    Log.line("the two pieces that have sites and no hub should take just two hubs")
    return 1
  }

  0
}
