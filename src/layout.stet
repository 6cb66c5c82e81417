// A set of open hubs, with each node's nearest and second-nearest among them.
//
// It's Dijkstra's algorithm with two labels for each node. Opening or closing a hub only searches
// the part of the network that changes, so no table of all distances is ever needed.

part proofs/layout

import ./network { Link, Network, has_link }
import ./problem { Edge }
import ./routes {
  Hops, Route, empty_route, has_route, has_route_of, has_short_route, is_connected, last_step,
  longer_route,
}

pub data Trip { hub: Int, distance: Int }

// Ties go to the hub with the lower number, so the order in which hubs were opened doesn't matter.
fn Trip.is_before(self, other: Trip) -> Bool {
  @distance < other.distance or (@distance == other.distance and @hub < other.hub)
}

// A node's two nearest hubs. Either is none if too few hubs are connected to the node.
pub data Choices { nearest: Trip? = none, second: Trip? = none }

fn Choices.has(self, trip: Trip) -> Bool { @nearest == trip or @second == trip }

// Keeps the trip if it's one of the best two that go to different hubs, and says whether it did.
fn Choices.offer(edit self, trip: Trip) -> Bool {
  proved require @is_ordered()
  claim @is_ordered() and @allows_for(trip.hub, trip.distance) and @is_no_worse_than(old self)
  claim if result { @holds(trip) } else { self == old self }
  claim if result { @rank() < (old self).rank() }
  claim every other: Trip {
    if @holds(other) { other == trip or (old self).holds(other) }
  }

  if @nearest is some(nearest) {
    if not trip.is_before(nearest) {
      if trip.hub == nearest.hub { return false }
      if @second is some(second) and not trip.is_before(second) { return false }
      @second = trip
      return true
    }

    if trip.hub != nearest.hub { @second = nearest }
  }

  @nearest = trip
  true
}

// Drops the trip to a hub, and says whether there was one.
fn Choices.forget(edit self, hub: Int) -> Bool {
  claim self == (old self).without(hub)
  claim result or self == old self

  if @nearest?.hub == hub { @nearest = @second } else if @second?.hub != hub { return false }

  @second = none
  true
}

// A trip that a node has yet to pass on to its neighbors.
data Notice { node: Int, trip: Trip }

fn is_sooner(a: Notice, b: Notice) -> Bool { a.trip.is_before(b.trip) }

pub type Layout { pub readonly hubs: Set<Int>, pub readonly choices: List<Choices> }

pub fn Layout.new(network: Network, hubs: [Int]) -> Layout {
  proved require every hub in hubs { 0 <= hub < network.links.size }
  claim result.is_settled(network)
  claim identical(result.hubs, Set.of(hubs))

  var layout = Layout { hubs: Set.of(hubs), choices: List.filled(network.links.size, Choices {}) }
  layout.settle_all(network, Heap())
  layout
}

pub fn Layout.open(edit self, network: Network, hub: Int) {
  proved require @is_settled(network), 0 <= hub < network.links.size
  claim @is_settled(network)
  claim every node: Int { @hubs.has(node) == (node == hub or (old @hubs).has(node)) }
  claim @hubs.size == old @hubs.size + Int(not (old @hubs).has(hub))
  claim only_improved(old @choices, @choices)

  proof empty_route(network.edges, hub)
  var queue = Heap<Notice>()
  @hubs.add(hub)
  tell(edit @choices, hub, Trip { hub, distance: 0 }, edit queue)
  @settle(network, queue)
}

pub fn Layout.close(edit self, network: Network, hub: Int) {
  proved require @is_settled(network)
  claim @is_settled(network)
  claim every node: Int { @hubs.has(node) == (node != hub and (old @hubs).has(node)) }
  claim @hubs.size == old @hubs.size - Int((old @hubs).has(hub))

  @hubs.swap_remove(hub)
  queue = forget_everywhere(edit @choices, network, hub)

  // Where edges have no length, another hub may only now become a choice of its own node.
  @settle_all(network, queue)
}

// Drops every trip to a hub. A node that loses one will hear of the next from its neighbors, so
// this returns their choices as notices.
fn forget_everywhere(edit choices: [Choices], network: Network, hub: Int) -> Heap<Notice> {
  proved require is_spreading(network, choices, [], none)
  claim are_for_nodes(result.items(), choices.size)
  claim is_spreading(network, choices, result.items(), none)
  claim every node in 0..choices.size { choices[node] == (old choices)[node].without(hub) }

  spec before = choices
  var neighbors = Set<Int>()
  for node in 0..choices.size {
    if choices[node].forget(hub) { add_ends(edit neighbors, network.links[node]) }
  }

  var queue = Heap<Notice>()
  for node in neighbors {
    invariant every done in 0..choices.size {
      if neighbors.has(done) and not _rest.has(done) {
        is_queued(choices[done], done, queue.items())
      }
    }

    repeat_choices(choices[node], node, edit queue)
  }

  proof closing_leaves_notices(network, before, choices, hub, neighbors, queue.items())
  queue
}

fn add_ends(edit nodes: Set<Int>, links: [Link]) {
  claim every link in links { nodes.has(link.to) }
  claim every node in nodes {
    (old nodes).has(node) or any link in links { link.to == node }
  }

  claim every node: Int {
    if (old nodes).has(node) { nodes.has(node) }
  }

  for link in links { nodes.add(link.to) }
}

fn repeat_choices(choices: Choices, node: Int, edit queue: Heap<Notice>) {
  claim is_queued(choices, node, queue.items())
  claim every notice in (old queue).items() { queue.items().has(notice) }
  claim every notice in queue.items() { notice.node == node or (old queue).items().has(notice) }

  if choices.nearest is some(trip) { queue.push(Notice { node, trip }, is_sooner) }
  if choices.second is some(trip) { queue.push(Notice { node, trip }, is_sooner) }
}

// Like `settle`, but first tells each hub's own node about it.
fn Layout.settle_all(edit self, network: Network, take queue: Heap<Notice>) {
  proved require are_true(network, @hubs, @choices),
    is_spreading(network, @choices, queue.items(), none)
  proved require are_for_nodes(queue.items(), @choices.size)
  claim @is_settled(network) and identical(@hubs, old @hubs)
  claim only_improved(old @choices, @choices)

  for hub in @hubs {
    invariant are_true(network, @hubs, @choices)
      and is_spreading(network, @choices, queue.items(), none)
    invariant every done in @hubs { _rest.has(done) or is_at_home(@choices, done) }
    invariant are_for_nodes(queue.items(), @choices.size)
    invariant only_improved(old @choices, @choices)

    proof empty_route(network.edges, hub)
    tell(edit @choices, hub, Trip { hub, distance: 0 }, edit queue)
  }

  @settle(network, queue)
}

// Passes trips along the links until no node learns of a better one.
fn Layout.settle(edit self, network: Network, take queue: Heap<Notice>) {
  proved require are_true(network, @hubs, @choices),
    is_spreading(network, @choices, queue.items(), none)
  proved require are_for_nodes(queue.items(), @choices.size)
  proved require every hub in @hubs { is_at_home(@choices, hub) }
  claim @is_settled(network) and identical(@hubs, old @hubs)
  claim only_improved(old @choices, @choices)

  while queue.pop(is_sooner) is some(notice) {
    invariant are_true(network, @hubs, @choices)
      and is_spreading(network, @choices, queue.items(), none)
    invariant every hub in @hubs { is_at_home(@choices, hub) }
    invariant are_for_nodes(queue.items(), @choices.size)
    decreases work_left(@choices, queue.items())

    prove is_spreading(network, @choices, queue.items(), notice)

    // If the node no longer has this trip, a better one has replaced it.
    if @choices[notice.node].has(notice.trip) { @pass_on(network, notice, edit queue) }
  }
}

fn Layout.pass_on(edit self, network: Network, notice: Notice, edit queue: Heap<Notice>) {
  proved require 0 <= notice.node < @choices.size, @choices[notice.node].holds(notice.trip)
  proved require are_true(network, @hubs, @choices),
    is_spreading(network, @choices, queue.items(), notice)
  claim are_true(network, @hubs, @choices) and is_spreading(network, @choices, queue.items(), none)
  claim identical(@hubs, old @hubs) and only_improved(old @choices, @choices)
  claim if are_for_nodes((old queue).items(), @choices.size) {
    are_for_nodes(queue.items(), @choices.size)
  }

  claim work_left(@choices, queue.items()) <= work_left(old @choices, (old queue).items())

  Notice { node, trip } = notice
  for at, link in network.links[node] {
    invariant are_true(network, @hubs, @choices)
      and is_spreading(network, @choices, queue.items(), notice)
    invariant every i in 0..at { has_crossed(network, @choices, trip, network.links[node][i]) }

    proof longer_route(network.edges, trip.hub, node, link.to, trip.distance, link.length)
    onward = Trip { hub: trip.hub, distance: trip.distance + link.length }
    if onward.distance <= network.total_length { tell(edit @choices, link.to, onward, edit queue) }
  }
}

fn tell(edit choices: [Choices], node: Int, trip: Trip, edit queue: Heap<Notice>) {
  proved require 0 <= node < choices.size, every own in choices { own.is_ordered() }
  claim work_left(choices, queue.items()) <= work_left(old choices, (old queue).items())
  claim is_told(old choices, choices, Notice { node, trip }, (old queue).items(), queue.items())

  if choices[node].offer(trip) { queue.push(Notice { node, trip }, is_sooner) }
}

// Whether these are the two nearest hubs of a node, by the shortest routes along the edges.
pub spec fn Choices.are_nearest(self, edges: [Edge], hubs: Set<Int>, node: Int) -> Bool {
  @is_ordered() and @are_real(edges, hubs, node) and every hub in hubs {
    every length: Int {
      if has_route(edges, hub, node, length) { @allows_for(hub, length) }
    }
  }
}

// The nearest comes first, and the two are different hubs.
pub spec fn Choices.is_ordered(self) -> Bool {
  if @second is some(second) {
    @nearest is some(nearest)
      and nearest.hub != second.hub
      and nearest.is_as_good_as(second.hub, second.distance)
  }
}

pub spec fn Choices.are_real(self, edges: [Edge], hubs: Set<Int>, node: Int) -> Bool {
  (if @nearest is some(trip) { trip.is_real(edges, hubs, node) })
    and (if @second is some(trip) { trip.is_real(edges, hubs, node) })
}

pub spec fn Choices.are_within(self, limit: Int) -> Bool {
  (if @nearest is some(trip) { 0 <= trip.distance <= limit })
    and (if @second is some(trip) { 0 <= trip.distance <= limit })
}

// The trip goes to an open hub, and some route is just that long.
pub spec fn Trip.is_real(self, edges: [Edge], hubs: Set<Int>, node: Int) -> Bool {
  hubs.has(@hub) and has_route(edges, @hub, node, @distance)
}

// A route of this length to this hub would be no better than the choice that it competes with.
pub spec fn Choices.allows_for(self, hub: Int, length: Int) -> Bool {
  @nearest is some(nearest)
    and nearest.is_as_good_as(hub, length)
    and (nearest.hub == hub or (@second is some(second) and second.is_as_good_as(hub, length)))
}

// The trip is shorter, or it ties and its hub's number is no higher.
pub spec fn Trip.is_as_good_as(self, hub: Int, length: Int) -> Bool {
  @distance < length or (@distance == length and @hub <= hub)
}
