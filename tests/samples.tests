// Problems for the other tests to try.

import random
import ../src/problem { Edge, Problem }

// All the prices together may be no more than this either.
pub const highest_price = 1_000_000_000_000_000_000

// Nodes in a row, each with a demand of 1, and these distances between them.
pub fn road(lengths: [Int]) -> Problem {
  edges = List.filled_by(lengths.size, at => Edge { from: at, to: at + 1, length: lengths[at] })
  Problem { demand: List.filled(lengths.size + 1, 1), edges }
}

// Nodes in a row, 1 apart.
pub fn even_road(nodes: Int) -> Problem { road(List.filled(nodes - 1, 1)) }

// The villages of README.md.
pub fn villages(prices: List<Int>? = none) -> Problem {
  Problem {
    ..road([4, 6, 2, 3]),
    demand: [10, 5, 20, 5, 40],
    sites: :only([1, 3, 4]),
    existing: [0],
    prices,
  }
}

// A problem of up to 14 nodes. Many have ties, loops, parallel edges, edges of no length, nodes
// without demand, several pieces, and sites or hubs that are listed twice.
pub fn tangle(seed: Int) -> Problem {
  var rng = random.new(u64(seed))
  size = 1 + rng.below(14)
  longest = if rng.below(2) == 0 { 3 } else { 20 }
  edges = List.filled_by(rng.below(3 * size), _ => {
    Edge { from: rng.below(size), to: rng.below(size), length: rng.below(longest + 1) }
  })

  sites = List.filled_by(rng.below(size + 1), _ => rng.below(size))
  Problem {
    demand: List.filled_by(size, _ => rng.below(5)),
    edges,
    sites: if rng.below(2) == 0 { :anywhere } else { :only(sites) },
    existing: List.filled_by(max(rng.below(5) - 1, 0), _ => rng.below(size)),
  }
}

// The same problem, with prices that are either all low or far apart. Many are zero.
pub fn with_prices(problem: Problem, seed: Int) -> Problem {
  var rng = random.new(u64(1_000_000 + seed))
  highest = if rng.below(2) == 0 { 2 } else { 9 }
  Problem { ..problem, prices: List.filled_by(problem.demand.size, _ => rng.below(highest + 1)) }
}

// Up to six towns, joined by roads that each pass this many houses. A town may be one more house, a
// node with great demand, or a crowd of nodes. Some of the roads make loops.
pub fn countryside(seed: Int, houses: Int) -> Problem {
  var rng = random.new(u64(seed))
  towns = 2 + rng.below(5)
  var problem = Problem { demand: List.filled(towns, 1), edges: [] }
  for town in 0..towns {
    match rng.below(3) {
      0 => problem.demand[town] = 1_000_000
      1 => for _ in 0..2 * houses { _ = add_house(edit problem, town, 1) }
      else => {}
    }
  }

  for road in 1..towns + rng.below(3) {
    spacing = 100 + rng.below(900)
    var from = rng.below(min(road, towns))
    for _ in 0..houses {
      from = add_house(edit problem, from, spacing + rng.below(spacing))
    }

    to = if road < towns { road } else { rng.below(towns) }
    problem.edges.push(Edge { from, to, length: spacing })
  }

  problem
}

// Returns the new node.
fn add_house(edit problem: Problem, from: Int, length: Int) -> Int {
  house = problem.demand.size
  problem.demand.push(1)
  problem.edges.push(Edge { from, to: house, length })
  house
}

// A long, branching lane, which has a gap in place of about `gaps` edges in a hundred.
pub fn lane(seed: Int, size: Int, gaps: Int) -> Problem {
  var rng = random.new(u64(seed)), edges = List<Edge>()
  for to in 1..size {
    edge = Edge { from: max(to - 1 - rng.below(3), 0), to, length: 1 + rng.below(9) }
    if rng.below(100) >= gaps { edges.push(edge) }
  }

  Problem { demand: List.filled_by(size, _ => 1 + rng.below(9)), edges }
}

// A square of streets, numbered row by row. Every length and demand is 1.
pub fn grid(side: Int) -> Problem {
  var edges = List<Edge>()
  for node in 0..side * side {
    if node % side > 0 { edges.push(Edge { from: node - 1, to: node, length: 1 }) }
    if node >= side { edges.push(Edge { from: node - side, to: node, length: 1 }) }
  }

  Problem { demand: List.filled(side * side, 1), edges }
}

// The same problem, where only these nodes keep their demand.
pub fn lived_in(take problem: Problem, is_home: fn(Int) -> Bool) -> Problem {
  for node, edit amount in problem.demand {
    if not is_home(node) { amount = 0 }
  }

  problem
}

// Adds another network's demand and edges, with no edge between the two. Its nodes come last.
pub fn beside(take problem: Problem, other: Problem) -> Problem {
  first = problem.demand.size
  problem.demand += other.demand
  for edge in other.edges {
    problem.edges.push(Edge { ..edge, from: first + edge.from, to: first + edge.to })
  }

  problem
}

// Up to four lanes, grids and stray nodes, of which some are partly or wholly empty. A few of them
// are joined, by edges of any length. Some have prices, existing hubs or few sites.
pub fn patchwork(seed: Int) -> Problem {
  var rng = random.new(u64(seed)), problem = Problem { demand: [], edges: [] }
  for _ in 0..=rng.below(4) {
    patch = match rng.below(3) {
      0 => lane(rng.below(1000), 2 + rng.below(25), gaps: 0)
      1 => grid(2 + rng.below(4))
      else => strays([1 + rng.below(99)])
    }

    empty = rng.below(2) * rng.below(2 * patch.demand.size)
    problem = beside(problem, lived_in(patch, node => node >= empty))
  }

  size = problem.demand.size
  for _ in 0..rng.below(3) {
    problem.edges.push(Edge { from: rng.below(size), to: rng.below(size), length: rng.below(30) })
  }

  if rng.below(3) == 0 {
    problem.sites = :only(List.filled_by(size, _ => rng.below(size)))
  }

  problem.existing = List.filled_by(max(rng.below(5) - 2, 0), _ => rng.below(size))
  if rng.below(3) == 0 { problem } else { with_prices(problem, seed) }
}

// The same network with drawn prices from 1 to 99, and each length and demand 1 to 9 times as much.
pub fn uneven(take problem: Problem, seed: Int) -> Problem {
  var rng = random.new(u64(seed))
  for edit edge in problem.edges { edge.length *= 1 + rng.below(9) }
  for edit amount in problem.demand { amount *= 1 + rng.below(9) }
  Problem { ..problem, prices: List.filled_by(problem.demand.size, _ => 1 + rng.below(99)) }
}

// The same problem, with its nodes numbered in a drawn order.
pub fn shuffled(problem: Problem, seed: Int) -> Problem {
  var rng = random.new(u64(seed)), was = List.filled_by(problem.demand.size, node => node)
  rng.shuffle(edit was)
  var now = List.filled(was.size, 0)
  for node, earlier in was { now[earlier] = node }

  Problem {
    demand: was.map(node => problem.demand[node]),
    edges: problem.edges.map(edge => Edge { ..edge, from: now[edge.from], to: now[edge.to] }),
    sites: if problem.sites is :only(sites) {
      :only(sites.map(site => now[site]))
    } else {
      :anywhere
    },
    existing: problem.existing.map(hub => now[hub]),
    prices: problem.prices.map(prices => was.map(node => prices[node])),
  }
}

// Nodes that have no edges.
pub fn strays(demand: List<Int>) -> Problem { Problem { demand, edges: [] } }
