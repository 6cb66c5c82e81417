// A network in the form that searches need: for each node, the links that leave it.

import ./problem { Edge }

pub data Link { to: Int, length: Int }

pub type Network { pub readonly links: List<List<Link>> }

pub fn Network.new(node_count: Size, edges: [Edge]) -> Network {
  var links = List.filled(node_count, List<Link>())
  for edge in edges {
    links[edge.from].push(Link { to: edge.to, length: edge.length })
    links[edge.to].push(Link { to: edge.from, length: edge.length })
  }

  Network { links }
}
