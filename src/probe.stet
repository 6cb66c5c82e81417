// Finds the nodes that a site would matter to, without opening it.

part proofs/probe

import ./layout { Layout, choices_are_nearest }
import ./network { Link, Network, has_link }
import ./routes { Hops, has_route, has_route_of, last_step, longer_route }

pub data Visit { node: Int, distance: Int }

const unvisited = Int.max_value()

// Its memory is reused, so that a search only takes time for the nodes that it visits.
pub type Probe {
  distances: List<Int>,
  queue: Heap<Visit>,
  // What the last search found, nearest first.
  pub readonly visits: List<Visit>,
}

pub fn Probe.new(node_count: Size) -> Probe {
  claim result.is_ready(node_count)

  Probe { distances: List.filled(node_count, unvisited), queue: Heap(), visits: [] }
}

// Visits the nodes in range of the site that are nearer to it than to their second-nearest hub.
//
// The search stops at any node that has two hubs at least as near as the site, since every node
// whose shortest way to the site goes through that one has them too.
pub fn Probe.visit_catchment(edit self, network: Network, layout: Layout, site: Int, range: Int) {
  proved require @is_ready(network.links.size), 0 <= site < network.links.size
  proved require layout.is_settled(network)
  claim @is_ready(network.links.size) and are_visits_in(network, @visits)
  claim misses_nobody(network, layout, site, min(range, network.total_length), @visits)

  limit = min(range, network.total_length)
  @search(network, site, limit, visit => is_contender(layout, visit))
  proof search_misses_nobody(self, network, layout, site, limit)
}

// Visits the site's catchment without the empty land that leads to nobody. It has no one range, and
// stops at any node whose distance isn't under that node's own margin (see
// skipping/prospects.stet).
pub fn Probe.visit_trimmed_catchment(
  edit self,
  network: Network,
  layout: Layout,
  site: Int,
  margins: [Int],
) {
  proved require @is_ready(network.links.size), 0 <= site < network.links.size
  proved require layout.choices.size == network.links.size, margins.size == network.links.size
  claim @is_ready(network.links.size) and are_visits_in(network, @visits)

  @search(
    network,
    site,
    network.total_length,
    visit => is_contender(layout, visit) and is_under_margin(margins, visit),
  )
}

fn is_under_margin(margins: [Int], visit: Visit) -> Bool {
  require 0 <= visit.node < margins.size

  visit.distance < margins[visit.node]
}

fn is_contender(layout: Layout, visit: Visit) -> Bool {
  require 0 <= visit.node < layout.choices.size

  visit.distance < (layout.choices[visit.node].second?.distance else unvisited)
}

// Visits the nodes in range of the site that are nearer to it than to any hub.
pub fn Probe.visit_users(edit self, network: Network, layout: Layout, site: Int, range: Int) {
  proved require @is_ready(network.links.size), 0 <= site < network.links.size
  proved require layout.choices.size == network.links.size
  claim @is_ready(network.links.size) and are_visits_in(network, @visits)

  @search(network, site, min(range, network.total_length), visit => is_winner(layout, visit))
}

fn is_winner(layout: Layout, visit: Visit) -> Bool {
  require 0 <= visit.node < layout.choices.size

  visit.distance < (layout.choices[visit.node].nearest?.distance else unvisited)
}

// Visits all the nodes in range of a node.
pub fn Probe.visit_around(edit self, network: Network, node: Int, range: Int) {
  proved require @is_ready(network.links.size), 0 <= node < network.links.size
  claim @is_ready(network.links.size)

  @search(network, node, min(range, network.total_length), _ => true)
}

// How far the last search went to reach a node, or the largest Int if it didn't visit it.
pub fn Probe.distance_to(self, node: Int) -> Int {
  proved require 0 <= node < @distances.size

  @distances[node]
}

// Dijkstra's algorithm, over just the nodes that are within the limit and pass the test.
fn Probe.search(edit self, network: Network, start: Int, limit: Int, matters: fn(Visit) -> Bool) {
  proved require @is_ready(network.links.size), 0 <= start < network.links.size
  proved require limit <= network.total_length
  claim @is_ready(network.links.size) and are_visits_in(network, @visits)
  claim has_reached(@distances, start, 0, limit, matters)
  claim have_spread(network, @distances, @visits, limit, matters)

  @reset()
  @reach(network, Visit { node: start, distance: 0 }, limit, matters)
  while @queue.pop(is_nearer) is some(visit) {
    invariant @is_searching(network) and has_reached(@distances, start, 0, limit, matters)
    invariant have_spread(network, @distances, @visits, limit, matters)
    decreases @work_left()

    if visit.distance > @distances[visit.node] { continue }
    @visits.push(visit)
    @spread(network, visit, limit, matters)
  }
}

fn Probe.reset(edit self) {
  proved require @is_ready(@distances.size)
  claim @distances.size == old @distances.size
    and every distance in @distances { distance == unvisited }
  claim @visits.size == 0 and @queue.size == 0

  for visit in @visits { @distances[visit.node] = unvisited }
  @visits.clear()
}

fn Probe.spread(edit self, network: Network, visit: Visit, limit: Int, matters: fn(Visit) -> Bool) {
  proved require @is_searching(network), @visits.last() == visit, limit <= network.total_length
  claim @is_searching(network) and @follows(old self)
  claim every link in network.links[visit.node] {
    has_reached(@distances, link.to, visit.distance + link.length, limit, matters)
  }

  for at, link in network.links[visit.node] {
    invariant @is_searching(network) and @follows(old self)
    invariant every done in network.links[visit.node][..at] {
      has_reached(@distances, done.to, visit.distance + done.length, limit, matters)
    }

    @reach(network, Visit { node: link.to, distance: visit.distance + link.length }, limit, matters)
  }
}

inline fn Probe.reach(
  edit self,
  _network: Network,
  visit: Visit,
  limit: Int,
  matters: fn(Visit) -> Bool,
) {
  proved require @is_searching(_network), limit <= _network.total_length
  proved require 0 <= visit.node < @distances.size, visit.distance >= @radius()
  claim @is_searching(_network) and @follows(old self)
  claim has_reached(@distances, visit.node, visit.distance, limit, matters)

  if visit.distance < @distances[visit.node] and visit.distance <= limit and matters(visit) {
    @distances[visit.node] = visit.distance
    @queue.push(visit, is_nearer)
  }
}

fn is_nearer(a: Visit, b: Visit) -> Bool { a.distance < b.distance }

// It's between searches, on a network of this size.
pub spec fn Probe.is_ready(self, node_count: Int) -> Bool {
  @distances.size == node_count
    and @queue.size == 0
    and @lists_all()
    and every visit in @visits { 0 <= visit.node < node_count }
}

// Each is to a different node, and none is farther than a shortest route could be.
pub spec fn are_visits_in(network: Network, visits: [Visit]) -> Bool {
  visits.all_distinct(visit => visit.node) and every visit in visits { is_in(network, visit) }
}

spec fn is_in(network: Network, visit: Visit) -> Bool {
  0 <= visit.node < network.links.size and 0 <= visit.distance <= network.total_length
}

// A node that has a route from the site within the limit was visited, or else has a hub within it.
pub spec fn misses_nobody(
  network: Network,
  layout: Layout,
  site: Int,
  limit: Int,
  visits: [Visit],
) -> Bool {
  every node, choices in layout.choices {
    every length: Int {
      if length <= limit and has_route(network.edges, site, node, length) {
        (any visit in visits { visit.node == node })
          or (choices.nearest is some(trip) and trip.distance <= length)
      }
    }
  }
}
