// A slow and obvious model of the spec, which shares no code with the package.

import ../src/problem { Problem }

pub data Model { problem: Problem, distances: List<List<Int?>> }

// Finds all distances by the Floyd-Warshall algorithm.
pub fn Model.new(problem: Problem) -> Model {
  size = problem.demand.size
  var distances = List.filled(size, List<Int?>.filled(size, none))
  for node in 0..size { distances[node][node] = 0 }
  for edge in problem.edges {
    lower(edit distances[edge.from][edge.to], edge.length)
    lower(edit distances[edge.to][edge.from], edge.length)
  }

  for via in 0..size {
    for from in 0..size {
      for to in 0..size {
        if distances[from][via] is some(first) and distances[via][to] is some(rest) {
          lower(edit distances[from][to], first + rest)
        }
      }
    }
  }

  Model { problem, distances }
}

fn lower(edit known: Int?, found: Int) { known = min(known else found, found) }

// The (distance, hub) of each hub that's connected to a node, nearest first.
pub fn Model.ranked(self, hubs: [Int], node: Int) -> List<(Int, Int)> {
  hubs.filter_map(hub => @distances[hub][node].map(distance => (distance, hub))).sorted()
}
