// Finds the nodes that a site would matter to, without opening it.

import ./layout { Layout }
import ./network { Network }

pub data Visit { node: Int, distance: Int }

const unvisited = Int.max_value()

// Its memory is reused, so that a search only takes time for the nodes that it visits.
pub type Probe { distances: List<Int>, queue: Heap<Visit>, visits: List<Visit> }

pub fn Probe.new(node_count: Size) -> Probe {
  Probe { distances: List.filled(node_count, unvisited), queue: Heap(), visits: [] }
}

// The nodes in range of the site that are nearer to it than to their second-nearest hub.
//
// The search stops at any node that has two hubs at least as near as the site, since every node
// whose shortest way to the site goes through that one has them too.
pub fn Probe.catchment(
  edit self,
  network: Network,
  layout: Layout,
  site: Int,
  range: Int,
) -> edit [Visit] {
  @search(network, site, visit => {
    visit.distance <= range
      and visit.distance < (layout.choices[visit.node].second?.distance else unvisited)
  })

  @visits
}

// All the nodes in range of a node, nearest first.
pub fn Probe.around(edit self, network: Network, node: Int, range: Int) -> edit [Visit] {
  @search(network, node, visit => visit.distance <= range)
  @visits
}

// Dijkstra's algorithm, over just the nodes that pass the test.
fn Probe.search(edit self, network: Network, start: Int, matters: fn(Visit) -> Bool) {
  for visit in @visits { @distances[visit.node] = unvisited }
  @visits.clear()

  @reach(Visit { node: start, distance: 0 }, matters)
  while @queue.pop(is_nearer) is some(visit) {
    if visit.distance > @distances[visit.node] { continue }
    @visits.push(visit)
    for link in network.links[visit.node] {
      @reach(Visit { node: link.to, distance: visit.distance + link.length }, matters)
    }
  }
}

inline fn Probe.reach(edit self, visit: Visit, matters: fn(Visit) -> Bool) {
  if visit.distance < @distances[visit.node] and matters(visit) {
    @distances[visit.node] = visit.distance
    @queue.push(visit, is_nearer)
  }
}

fn is_nearer(a: Visit, b: Visit) -> Bool { a.distance < b.distance }
