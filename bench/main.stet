// Times one goal on a square grid of streets with random lengths and demand.
//
//     bench SIDE worst|total|cover AMOUNT

import hubs { Edge, Goal, Problem }
import random

fn town(side: Int) -> Problem {
  var rng = random.new(1), edges = List<Edge>()
  size = side * side
  for node in 0..size {
    if node % side > 0 {
      edges.push(Edge { from: node - 1, to: node, length: 50 + rng.below(100) })
    }

    if node >= side {
      edges.push(Edge { from: node - side, to: node, length: 50 + rng.below(100) })
    }
  }

  Problem { demand: List.filled_by(size, _ => rng.below(100)), edges }
}

fn read_arguments() -> (Size, Goal)? {
  [side, name, number] = Env.args() else return none
  amount = try number.to_int()
  goal: Goal = match name {
    "worst" => :shortest_worst(amount)
    "total" => :shortest_total(amount)
    "cover" => :cover_within(amount)
    else => return none
  }

  (try Size.of(try side.to_int()), goal)
}

fn main() -> u8 {
  (side, goal) = read_arguments() else {
    Log.line("usage: bench SIDE worst|total|cover AMOUNT")
    return 2
  }

  problem = town(side)
  start = Clock.monotonic()
  placement = hubs.place(problem, goal)
  elapsed = Clock.monotonic() - start

  seeded = placement.swaps.first()?.before else placement.objective
  Console.print("{problem.demand.size} nodes, {goal}: {placement.hubs.size} hubs in {elapsed}")
  Console.print(
    "  {placement.swaps.size} swaps took the objective from {seeded} to {placement.objective}"
  )
  Console.print("  worst trip {placement.worst?.distance else 0}, total {placement.total_trip}")
  0
}
