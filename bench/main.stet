// Times one goal on a square grid of streets with random lengths and demand. With `priced`, a site
// costs from 1 to 199, and otherwise 1. With `swaps`, the search makes at most that many.
//
//     bench [priced] SIDE worst|total|cover AMOUNT [swaps LIMIT]
//     bench [priced] SIDE budget BUDGET RANGE [swaps LIMIT]

import hubs { Edge, Goal, Problem }
import random

fn town(side: Int, is_priced: Bool) -> Problem {
  var rng = random.new(1), edges = List<Edge>()
  size = side * side
  for node in 0..size {
    if node % side > 0 {
      edges.push(Edge { from: node - 1, to: node, length: 50 + rng.below(100) })
    }

    if node >= side {
      edges.push(Edge { from: node - side, to: node, length: 50 + rng.below(100) })
    }
  }

  demand = List.filled_by(size, _ => rng.below(100))
  prices = if is_priced { List.filled_by(size, _ => 1 + rng.below(199)) } else { none }
  Problem { demand, edges, prices }
}

fn read_arguments() -> (Problem, Goal, Int?)? {
  args = Env.args()
  is_priced = args is ["priced", ..]
  var words = args[Int(is_priced)..], max_swaps: Int? = none
  if words.last_items(2) is ["swaps", limit] {
    max_swaps = try limit.to_int()
    words = words[..words.size - 2]
  }

  side = try words.first()
  goal: Goal = match words[1..] {
    ["worst", count] => :shortest_worst(try count.to_int())
    ["total", count] => :shortest_total(try count.to_int())
    ["cover", range] => :cover_within(try range.to_int())
    ["budget", budget, range] => :most_in_range(try budget.to_int(), try range.to_int())
    else => return none
  }

  (town(try Size.of(try side.to_int()), is_priced), goal, max_swaps)
}

fn main() -> u8 {
  (problem, goal, max_swaps) = read_arguments() else {
    Log.line(
      "usage: bench [priced] SIDE (worst|total|cover AMOUNT | budget BUDGET RANGE) [swaps LIMIT]"
    )
    return 2
  }

  start = Clock.monotonic()
  placement = hubs.place(problem, goal, max_swaps)
  elapsed = Clock.monotonic() - start

  seeded = placement.swaps.first()?.before else placement.objective
  Console.print("{problem.demand.size} nodes, {goal}: {placement.hubs.size} hubs in {elapsed}")
  Console.print(
    "  {placement.swaps.size} swaps took the objective from {seeded} to {placement.objective}"
  )
  Console.print("  worst trip {placement.worst?.distance else 0}, total {placement.total_trip}")
  Console.print("  cost {placement.cost}, {placement.missed.size} nodes missed")
  0
}
