// A network in the form that searches need: for each node, the links that leave it.

import ./problem { Edge }

pub data Link { to: Int, length: Int }

pub type Network { pub readonly edges: List<Edge>, pub readonly links: List<List<Link>> }
  // Each link is an edge, and each edge is a link at both of its ends.
  claim every node, links in @links {
    every link in links { joins(@edges, node, link.to, link.length) }
  }
  claim every edge in @edges { is_linked(@links, edge) }

pub fn Network.new(node_count: Size, edges: [Edge]) -> Network {
  claim result.edges == edges and result.links.size == node_count

  var links = List.filled(node_count, List<Link>())
  for edge in edges {
    links[edge.from].push(Link { to: edge.to, length: edge.length })
    links[edge.to].push(Link { to: edge.from, length: edge.length })
  }

  Network { edges, links }
}

spec fn is_linked(links: [List<Link>], edge: Edge) -> Bool {
  has_link(links, edge.from, edge.to, edge.length)
    and has_link(links, edge.to, edge.from, edge.length)
}

pub spec fn has_link(links: [List<Link>], from: Int, to: Int, length: Int) -> Bool {
  0 <= from < links.size and any link in links[from] { link.to == to and link.length == length }
}

// The claims about distance all rest on the definitions below, which read only the caller's edges.

// Whether some route between two nodes has exactly this length.
pub spec fn has_route(edges: [Edge], from: Int, to: Int, length: Int) -> Bool {
  any hops: Hops { has_route_of(edges, from, to, length, hops.count) }
}

pub spec data Hops { count: Int }

pub spec fn has_route_of(edges: [Edge], from: Int, to: Int, length: Int, hops: Int) -> Bool {
  decreases max(hops, 0)

  if hops <= 0 { return from == to and length == 0 }
  any last in edges {
    (last.to == to and has_route_of(edges, from, last.from, length - last.length, hops - 1))
      or (last.from == to and has_route_of(edges, from, last.to, length - last.length, hops - 1))
  }
}

pub spec fn joins(edges: [Edge], a: Int, b: Int, length: Int) -> Bool {
  any edge in edges {
    edge.length == length
      and ((edge.from == a and edge.to == b) or (edge.from == b and edge.to == a))
  }
}

proof fn name_hops(edges: [Edge], from: Int, to: Int, length: Int, hops: Hops) {
  require has_route_of(edges, from, to, length, hops.count)
  claim has_route(edges, from, to, length)
}

pub proof fn empty_route(edges: [Edge], node: Int) { claim has_route(edges, node, node, 0) }

pub proof fn longer_route(edges: [Edge], from: Int, via: Int, length: Int, link: Link) {
  require has_route(edges, from, via, length), joins(edges, via, link.to, link.length)
  claim has_route(edges, from, link.to, length + link.length)

  prove every hops: Hops {
    if has_route_of(edges, from, via, length, hops.count) {
      has_route(edges, from, link.to, length + link.length)
    }
  } by {
    prove has_route_of(edges, from, via, length, max(hops.count, 0))
    name_hops(edges, from, link.to, length + link.length, Hops { count: max(hops.count, 0) + 1 })
  }
}
