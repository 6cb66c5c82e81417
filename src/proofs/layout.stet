// Why a layout's choices are the nearest hubs. Every trip that a node holds is a real route, and no
// link offers a better one. By induction on a route's hops, no route is then any shorter.

part of layout

// What every method of a Layout keeps true.
pub spec fn Layout.is_settled(self, network: Network) -> Bool {
  opaque

  are_true(network, @hubs, @choices)
    and is_spreading(network, @choices, [], none)
    and every hub in @hubs { is_at_home(@choices, hub) }
}

spec fn Choices.holds(self, trip: Trip) -> Bool { @nearest == trip or @second == trip }

spec fn Choices.without(self, hub: Int) -> Choices {
  if @nearest?.hub == hub { return Choices { nearest: @second } }
  if @second?.hub == hub { Choices { nearest: @nearest } } else { self }
}

spec fn Choices.is_no_worse_than(self, other: Choices) -> Bool {
  (if other.nearest is some(trip) { @allows_for(trip.hub, trip.distance) })
    and (if other.second is some(trip) { @allows_for(trip.hub, trip.distance) })
}

spec fn only_improved(before: [Choices], after: [Choices]) -> Bool {
  after.size == before.size
    and every node in 0..before.size { after[node].is_no_worse_than(before[node]) }
}

spec fn are_true(network: Network, hubs: Set<Int>, choices: [Choices]) -> Bool {
  choices.size == network.links.size
    and (every hub in hubs { 0 <= hub < choices.size })
    and every node, own in choices {
      own.is_ordered()
        and own.are_real(network.edges, hubs, node)
        and own.are_within(network.total_length)
    }
}

spec fn is_at_home(choices: [Choices], hub: Int) -> Bool {
  0 <= hub < choices.size and choices[hub].allows_for(hub, 0)
}

// The node at the far end of the link has nothing to learn from this trip.
spec fn has_crossed(network: Network, choices: [Choices], trip: Trip, link: Link) -> Bool {
  length = trip.distance + link.length
  0 <= link.to < choices.size
    and (length > network.total_length or choices[link.to].allows_for(trip.hub, length))
}

spec fn are_for_nodes(queue: [Notice], node_count: Int) -> Bool {
  every notice in queue { 0 <= notice.node < node_count }
}

// It falls with each notice that leaves the queue, since a new one is only queued for a better
// trip.
spec fn work_left(choices: [Choices], queue: [Notice]) -> Int {
  claim result >= 0

  choices.sum(own => own.rank()) + queue.size
}

spec fn Choices.rank(self) -> Int { rank_of(@nearest) + rank_of(@second) }

// A number that's lower for a better trip, and never negative.
spec fn rank_of(trip: Trip?) -> Int {
  if trip is some(found) { (1 << 128) + found.distance * (1 << 64) + found.hub } else { 1 << 129 }
}

// Each trip that a node holds has crossed all its links, or is in the queue, or has just left it.
spec fn is_spreading(
  network: Network,
  choices: [Choices],
  queue: [Notice],
  current: Notice?,
) -> Bool {
  choices.size == network.links.size and every node in 0..choices.size {
    every trip: Trip {
      if choices[node].holds(trip) {
        queue.has(Notice { node, trip })
          or current == Notice { node, trip }
          or every link in network.links[node] { has_crossed(network, choices, trip, link) }
      }
    }
  }
}

spec fn is_queued(choices: Choices, node: Int, queue: [Notice]) -> Bool {
  (if choices.nearest is some(trip) { queue.has(Notice { node, trip }) })
    and (if choices.second is some(trip) { queue.has(Notice { node, trip }) })
}

// What `tell` does: the node allows for the trip, and if it has newly taken it, that's queued.
spec fn is_told(
  before: [Choices],
  after: [Choices],
  told: Notice,
  old_queue: [Notice],
  queue: [Notice],
) -> Bool {
  only_improved(before, after)
    and 0 <= told.node < after.size
    and after[told.node].allows_for(told.trip.hub, told.trip.distance)
    and (every own in after { own.is_ordered() })
    and (every notice in old_queue { queue.has(notice) })
    and (every notice in queue { notice == told or old_queue.has(notice) })
    and every node in 0..after.size {
      every trip: Trip {
        if after[node].holds(trip) {
          before[node].holds(trip) or (told == Notice { node, trip } and queue.has(told))
        }
      }
    }
}

proof fn closing_leaves_notices(
  network: Network,
  before: [Choices],
  after: [Choices],
  hub: Int,
  neighbors: Set<Int>,
  queue: [Notice],
) {
  require is_spreading(network, before, [], none), after.size == before.size
  require every node in 0..after.size { after[node] == before[node].without(hub) }
  require every node in 0..after.size {
    after[node] == before[node] or every link in network.links[node] { neighbors.has(link.to) }
  }

  require every node in 0..after.size {
    if neighbors.has(node) { is_queued(after[node], node, queue) }
  }

  claim is_spreading(network, after, queue, none)
}

proof fn short_route_is_allowed_for(
  layout: Layout,
  network: Network,
  hub: Int,
  node: Int,
  length: Int,
  hops: Int,
) {
  require layout.is_settled(network), layout.hubs.has(hub)
  require has_route_of(network.edges, hub, node, length, hops), length <= network.total_length
  claim 0 <= node < layout.choices.size and layout.choices[node].allows_for(hub, length)
  decreases max(hops, 0)

  if hops <= 0 { return }
  step = last_step(network.edges, hub, node, length, hops)
  short_route_is_allowed_for(layout, network, hub, step.from, length - step.length, hops - 1)
  crosses(layout, network, hub, step.from, length - step.length, Link {
    to: node,
    length: step.length,
  })
}

proof fn crosses(layout: Layout, network: Network, hub: Int, node: Int, length: Int, link: Link) {
  require layout.is_settled(network), has_link(network.links, node, link.to, link.length)
  require 0 <= node < layout.choices.size, layout.choices[node].allows_for(hub, length)
  require length + link.length <= network.total_length
  claim 0 <= link.to < layout.choices.size
    and layout.choices[link.to].allows_for(hub, length + link.length)
}

// A longer route isn't followed, but it can't matter, as there's always a short one too.
proof fn no_route_is_shorter(
  layout: Layout,
  network: Network,
  hub: Int,
  node: Int,
  length: Int,
  hops: Int,
) {
  require layout.is_settled(network), layout.hubs.has(hub)
  require has_route_of(network.edges, hub, node, length, hops)
  claim 0 <= node < layout.choices.size and layout.choices[node].allows_for(hub, length)

  if length <= network.total_length {
    short_route_is_allowed_for(layout, network, hub, node, length, hops)
    return
  }

  has_short_route(network.edges, hub, node, length, hops)
  prove every route: Route {
    if route.length <= network.total_length
        and has_route_of(network.edges, hub, node, route.length, route.hops) {
      0 <= node < layout.choices.size and layout.choices[node].allows_for(hub, length)
    }
  } by {
    short_route_is_allowed_for(layout, network, hub, node, route.length, route.hops)
  }
}

pub proof fn choices_are_nearest(layout: Layout, network: Network) {
  require layout.is_settled(network)
  claim layout.choices.size == network.links.size
  claim every node, own in layout.choices { own.are_nearest(network.edges, layout.hubs, node) }
  claim every own in layout.choices { own.are_within(network.total_length) }
  claim every hub in layout.hubs { 0 <= hub < network.links.size }

  prove every node in 0..layout.choices.size {
    every hub in layout.hubs {
      every length: Int {
        every hops: Hops {
          if has_route_of(network.edges, hub, node, length, hops.count) {
            layout.choices[node].allows_for(hub, length)
          }
        }
      }
    }
  } by {
    no_route_is_shorter(layout, network, hub, node, length, hops.count)
  }
}

pub proof fn connected_is_served(layout: Layout, network: Network, hub: Int, node: Int) {
  require layout.is_settled(network), layout.hubs.has(hub), is_connected(network.edges, hub, node)
  claim 0 <= node < layout.choices.size and layout.choices[node].nearest is not none

  prove every route: Route {
    if has_route_of(network.edges, hub, node, route.length, route.hops) {
      0 <= node < layout.choices.size and layout.choices[node].nearest is not none
    }
  } by {
    no_route_is_shorter(layout, network, hub, node, route.length, route.hops)
  }
}
