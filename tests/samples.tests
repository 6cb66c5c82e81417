// Problems for the other tests to try.

import random
import ../src/problem { Edge, Problem }

// Nodes in a row, each with a demand of 1, and these distances between them.
pub fn road(lengths: [Int]) -> Problem {
  edges = List.filled_by(lengths.size, at => Edge { from: at, to: at + 1, length: lengths[at] })
  Problem { demand: List.filled(lengths.size + 1, 1), edges }
}

// A problem of up to 14 nodes. Many have ties, loops, parallel edges, edges of no length, nodes
// without demand, several pieces, and sites or hubs that are listed twice.
pub fn tangle(seed: Int) -> Problem {
  var rng = random.new(u64(seed))
  size = 1 + rng.below(14)
  longest = if rng.below(2) == 0 { 3 } else { 20 }
  edges = List.filled_by(rng.below(3 * size), _ => {
    Edge { from: rng.below(size), to: rng.below(size), length: rng.below(longest + 1) }
  })

  sites = List.filled_by(rng.below(size + 1), _ => rng.below(size))
  Problem {
    demand: List.filled_by(size, _ => rng.below(5)),
    edges,
    sites: if rng.below(2) == 0 { :anywhere } else { :only(sites) },
    existing: List.filled_by(max(rng.below(5) - 1, 0), _ => rng.below(size)),
  }
}
