// Checks that a call without prices chooses the sites that it always has, by the same swaps.

import hubs { Goal, Problem, place }
import ./samples { countryside, lane, tangle }

fn choices(problem: Problem, goal: Goal) -> Text {
  placement = place(problem, goal) catch refusal { return "{refusal}" }
  swaps = placement.swaps.map(swap => "{swap.opened else -1} {swap.closed} {swap.after}")
  "{placement.new_sites()} {placement.objective} {swaps}"
}

// A hash of what's chosen on many drawn problems.
fn fingerprint(goal: Goal) -> Int {
  problems = List.filled_by(200, tangle)
    + List.filled_by(10, seed => countryside(seed, 20))
    + List.filled_by(10, seed => lane(seed, 300, gaps: 0))

  var hash = 0
  for problem in problems {
    for byte in choices(problem, goal).bytes { hash = (hash * 257 + byte) % 1_000_000_007 }
  }

  hash
}

// These were recorded before the package had prices.
test fingerprint {
  :shortest_worst(4)  => 735_500_602
  :shortest_total(4)  => 521_234_073
  :cover_within(5)    => 555_683_079
  :cover_within(15)   => 961_005_596
  :cover_within(3000) => 386_212_126
}
