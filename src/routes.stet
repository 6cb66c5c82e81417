// What a route is. The claims about distance all rest on these definitions, which read only the
// caller's edges.

part proofs/routes, proofs/short_routes

import ./problem { Edge }

// Whether some route between two nodes has exactly this length.
pub spec fn has_route(edges: [Edge], from: Int, to: Int, length: Int) -> Bool {
  any hops: Hops { has_route_of(edges, from, to, length, hops.count) }
}

pub spec data Hops { count: Int }

pub spec fn has_route_of(edges: [Edge], from: Int, to: Int, length: Int, hops: Int) -> Bool {
  decreases max(hops, 0)

  if hops <= 0 { return from == to and length == 0 }
  any last in edges {
    (last.to == to and has_route_of(edges, from, last.from, length - last.length, hops - 1))
      or (last.from == to and has_route_of(edges, from, last.to, length - last.length, hops - 1))
  }
}

pub spec fn joins(edges: [Edge], a: Int, b: Int, length: Int) -> Bool {
  any edge in edges {
    edge.length == length
      and ((edge.from == a and edge.to == b) or (edge.from == b and edge.to == a))
  }
}

pub spec data Route { length: Int, hops: Int }

pub spec fn is_connected(edges: [Edge], from: Int, to: Int) -> Bool {
  opaque

  any route: Route { has_route_of(edges, from, to, route.length, route.hops) }
}

pub spec fn length_of(edges: [Edge]) -> Int { edges.sum(edge => edge.length) }
