// A set of open hubs, with each node's nearest and second-nearest among them.
//
// It's Dijkstra's algorithm with two labels for each node. Opening or closing a hub only searches
// the part of the network that changes, so no table of all distances is ever needed.

import ./network { Network }

pub data Trip { hub: Int, distance: Int }

// Ties go to the hub with the lower number, so the order in which hubs were opened doesn't matter.
fn Trip.is_before(self, other: Trip) -> Bool {
  @distance < other.distance or (@distance == other.distance and @hub < other.hub)
}

// A node's two nearest hubs. Either is none if too few hubs are connected to the node.
pub data Choices { nearest: Trip? = none, second: Trip? = none }

fn Choices.has(self, trip: Trip) -> Bool { @nearest == trip or @second == trip }

// Keeps the trip if it's one of the best two that go to different hubs, and says whether it did.
fn Choices.offer(edit self, trip: Trip) -> Bool {
  if @nearest is some(nearest) {
    if not trip.is_before(nearest) {
      if trip.hub == nearest.hub { return false }
      if @second is some(second) and not trip.is_before(second) { return false }
      @second = trip
      return true
    }

    if trip.hub != nearest.hub { @second = nearest }
  }

  @nearest = trip
  true
}

// Drops the trip to a hub, and says whether there was one.
fn Choices.forget(edit self, hub: Int) -> Bool {
  if @nearest?.hub == hub { @nearest = @second } else if @second?.hub != hub { return false }

  @second = none
  true
}

// A trip that a node has yet to pass on to its neighbors.
data Notice { node: Int, trip: Trip }

fn is_sooner(a: Notice, b: Notice) -> Bool { a.trip.is_before(b.trip) }

// Every call has to be given the network that the layout was made for.
pub type Layout { pub readonly hubs: Set<Int>, pub readonly choices: List<Choices> }

pub fn Layout.new(network: Network, hubs: [Int]) -> Layout {
  var layout = Layout { hubs: Set.of(hubs), choices: List.filled(network.links.size, Choices {}) }
  layout.settle(network, Heap())
  layout
}

pub fn Layout.open(edit self, network: Network, hub: Int) {
  @hubs.add(hub)
  @settle(network, Heap())
}

pub fn Layout.close(edit self, network: Network, hub: Int) {
  @hubs.swap_remove(hub)

  // A node that loses a choice hears of the next one from its neighbors.
  var neighbors = Set<Int>()
  for node in 0..@choices.size {
    if @choices[node].forget(hub) {
      for link in network.links[node] { neighbors.add(link.to) }
    }
  }

  var queue = Heap<Notice>()
  for node in neighbors { repeat_choices(@choices[node], node, edit queue) }
  @settle(network, queue)
}

fn repeat_choices(choices: Choices, node: Int, edit queue: Heap<Notice>) {
  if choices.nearest is some(trip) { queue.push(Notice { node, trip }, is_sooner) }
  if choices.second is some(trip) { queue.push(Notice { node, trip }, is_sooner) }
}

// Passes trips along the links until no node learns of a better one.
fn Layout.settle(edit self, network: Network, take queue: Heap<Notice>) {
  // Where edges have no length, a hub may only now have become a choice of its own node.
  for hub in @hubs {
    tell(edit @choices, hub, Trip { hub, distance: 0 }, edit queue)
  }

  while queue.pop(is_sooner) is some(notice) {
    Notice { node, trip } = notice
    if not @choices[node].has(trip) { continue }  // A better trip has replaced it.
    for link in network.links[node] {
      onward = Trip { hub: trip.hub, distance: trip.distance + link.length }
      tell(edit @choices, link.to, onward, edit queue)
    }
  }
}

fn tell(edit choices: [Choices], node: Int, trip: Trip, edit queue: Heap<Notice>) {
  if choices[node].offer(trip) { queue.push(Notice { node, trip }, is_sooner) }
}
