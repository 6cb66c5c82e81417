// A network in the form that searches need: for each node, the links that leave it.

import ./problem { Edge, max_travel }
import ./routes { joins, length_of }

pub data Link { to: Int, length: Int }

pub type Network {
  pub readonly edges: List<Edge>,
  pub readonly links: List<List<Link>>,
  // All the edges together. No shortest route is longer, so searches needn't look any farther.
  pub readonly total_length: Int,
}
  // Each link is an edge, and each edge is a link at both of its ends.
  claim every node, links in @links {
    every link in links { joins(@edges, node, link.to, link.length) }
  }
  claim every edge in @edges { is_linked(@links, edge) }
  claim @total_length == length_of(@edges) and 0 <= @total_length <= max_travel
  claim every edge in @edges { edge.length >= 0 }
  claim every links in @links {
    every link in links {
      0 <= link.to < @links.size and 0 <= link.length <= @total_length
    }
  }

pub fn Network.new(node_count: Size, edges: [Edge]) -> Network {
  proved require length_of(edges) <= max_travel,
    every edge in edges {
      0 <= edge.from < node_count and 0 <= edge.to < node_count and edge.length >= 0
    }

  claim result.edges == edges and result.links.size == node_count

  var links = List.filled(node_count, List<Link>())
  for edge in edges {
    links[edge.from].push(Link { to: edge.to, length: edge.length })
    links[edge.to].push(Link { to: edge.from, length: edge.length })
  }

  Network { edges, links, total_length: edges.sum(edge => edge.length) }
}

spec fn is_linked(links: [List<Link>], edge: Edge) -> Bool {
  has_link(links, edge.from, edge.to, edge.length)
    and has_link(links, edge.to, edge.from, edge.length)
}

pub spec fn has_link(links: [List<Link>], from: Int, to: Int, length: Int) -> Bool {
  0 <= from < links.size and any link in links[from] { link.to == to and link.length == length }
}
