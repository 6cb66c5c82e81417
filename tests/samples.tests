// Problems for the other tests to try.

import random
import ../src/problem { Edge, Problem }

// Nodes in a row, each with a demand of 1, and these distances between them.
pub fn road(lengths: [Int]) -> Problem {
  edges = List.filled_by(lengths.size, at => Edge { from: at, to: at + 1, length: lengths[at] })
  Problem { demand: List.filled(lengths.size + 1, 1), edges }
}

// The villages of README.md.
pub fn villages(prices: List<Int>? = none) -> Problem {
  Problem {
    ..road([4, 6, 2, 3]),
    demand: [10, 5, 20, 5, 40],
    sites: :only([1, 3, 4]),
    existing: [0],
    prices,
  }
}

// A problem of up to 14 nodes. Many have ties, loops, parallel edges, edges of no length, nodes
// without demand, several pieces, and sites or hubs that are listed twice.
pub fn tangle(seed: Int) -> Problem {
  var rng = random.new(u64(seed))
  size = 1 + rng.below(14)
  longest = if rng.below(2) == 0 { 3 } else { 20 }
  edges = List.filled_by(rng.below(3 * size), _ => {
    Edge { from: rng.below(size), to: rng.below(size), length: rng.below(longest + 1) }
  })

  sites = List.filled_by(rng.below(size + 1), _ => rng.below(size))
  Problem {
    demand: List.filled_by(size, _ => rng.below(5)),
    edges,
    sites: if rng.below(2) == 0 { :anywhere } else { :only(sites) },
    existing: List.filled_by(max(rng.below(5) - 1, 0), _ => rng.below(size)),
  }
}

// The same problem, with prices that are either all low or far apart. Many are zero.
pub fn with_prices(problem: Problem, seed: Int) -> Problem {
  var rng = random.new(u64(1_000_000 + seed))
  highest = if rng.below(2) == 0 { 2 } else { 9 }
  Problem { ..problem, prices: List.filled_by(problem.demand.size, _ => rng.below(highest + 1)) }
}

// Up to six towns, joined by roads that each pass this many houses. A town may be one more house, a
// node with great demand, or a crowd of nodes. Some of the roads make loops.
pub fn countryside(seed: Int, houses: Int) -> Problem {
  var rng = random.new(u64(seed))
  towns = 2 + rng.below(5)
  var problem = Problem { demand: List.filled(towns, 1), edges: [] }
  for town in 0..towns {
    match rng.below(3) {
      0 => problem.demand[town] = 1_000_000
      1 => for _ in 0..2 * houses { _ = add_house(edit problem, town, 1) }
      else => {}
    }
  }

  for road in 1..towns + rng.below(3) {
    spacing = 100 + rng.below(900)
    var from = rng.below(min(road, towns))
    for _ in 0..houses {
      from = add_house(edit problem, from, spacing + rng.below(spacing))
    }

    to = if road < towns { road } else { rng.below(towns) }
    problem.edges.push(Edge { from, to, length: spacing })
  }

  problem
}

// Returns the new node.
fn add_house(edit problem: Problem, from: Int, length: Int) -> Int {
  house = problem.demand.size
  problem.demand.push(1)
  problem.edges.push(Edge { from, to: house, length })
  house
}

// A long, branching lane, which has a gap in place of about `gaps` edges in a hundred.
pub fn lane(seed: Int, size: Int, gaps: Int) -> Problem {
  var rng = random.new(u64(seed)), edges = List<Edge>()
  for to in 1..size {
    edge = Edge { from: max(to - 1 - rng.below(3), 0), to, length: 1 + rng.below(9) }
    if rng.below(100) >= gaps { edges.push(edge) }
  }

  Problem { demand: List.filled_by(size, _ => 1 + rng.below(9)), edges }
}
