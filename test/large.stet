// Runs each goal on a grid of 10,000 nodes. Its streets are all one block long, so every distance
// is known without a search, and ties are everywhere.

import hubs { Edge, Goal, Placement, Problem }
import ./support/audit { Audit, Mismatch }

const side = 100

fn grid() -> Problem {
  var edges = List<Edge>()
  for node in 0..side * side {
    if node % side > 0 { edges.push(Edge { from: node - 1, to: node, length: 1 }) }
    if node >= side { edges.push(Edge { from: node - side, to: node, length: 1 }) }
  }

  Problem { demand: List.filled(side * side, 1), edges, existing: [0] }
}

fn blocks(a: Int, b: Int) -> Int { (a % side - b % side).abs() + (a / side - b / side).abs() }

fn is_everyone_at_nearest(placement: Placement) -> Bool {
  for node, trip in placement.trips {
    nearest = placement.hubs.map(hub => (blocks(node, hub.node), hub.node)).min()
    if trip.map(found => (found.distance, found.hub)) != nearest { return false }
  }

  true
}

fn main() -> u8 {
  goals: List<Goal> = [
    :shortest_worst(20),
    :shortest_total(20),
    :cover_within(8),
    :most_in_range(budget: 20, range: 14),
  ]
  for goal in goals {
    placement = hubs.place(grid(), goal)
    if placement.trips.size != side * side or not is_everyone_at_nearest(placement) {
      Log.line("{goal}: a node isn't served by its nearest hub")
      return 1
    }

    Audit(grid(), goal).check(placement) catch Mismatch(mismatch) {
      Log.line("{goal}: something is wrong with {mismatch.what}")
      return 1
    }
  }

  0
}
