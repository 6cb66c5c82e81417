// What a caller gets back.

import ./layout { Layout, Trip }
import ./task { Task, within }

pub data Placement {
  // The existing hubs and the new ones, in order of their nodes.
  hubs: List<Hub>,
  // For each node, its trip to the nearest hub, or none if it's unserved.
  trips: List<Trip?>,
  // For each node, the trip that it would make if that hub were lost.
  backups: List<Trip?>,
  // The served node with demand that has the longest trip. It's none if there's no such node.
  worst: Worst?,
  // The sum of demand times distance, over the nodes that are served.
  total_trip: Int,
}

pub data Hub {
  node: Int,
  is_existing: Bool,
  // The nodes that it serves, in order, and their total demand.
  users: List<Int>,
  demand: Int,
}

pub data Worst { node: Int, distance: Int }

// The nodes that were chosen for new hubs, in order.
pub fn Placement.new_sites(self) -> List<Int> {
  @hubs.filter_map(hub => if hub.is_existing { none } else { hub.node })
}

// The nodes that have no hub, in order.
pub fn Placement.unserved(self) -> List<Int> {
  var nodes = List<Int>()
  for node, trip in @trips {
    if trip is none { nodes.push(node) }
  }

  nodes
}

pub fn describe(task: Task, layout: Layout) -> Placement {
  trips = layout.choices.map(choices => within(choices.nearest, task.goal.range()))
  backups = layout.choices.map(choices => within(choices.second, task.goal.range()))

  users = users_by_node(trips)
  hubs = layout.hubs.keys().sorted().map(node => Hub {
    node,
    is_existing: task.existing.has(node),
    users: users[node],
    demand: users[node].sum(user => task.demand[user]),
  })

  Placement {
    hubs,
    trips,
    backups,
    worst: worst_served(task, layout),
    total_trip: total_trip(task, layout),
  }
}

// Item n lists the nodes whose trips end at node n.
fn users_by_node(trips: [Trip?]) -> List<List<Int>> {
  var users = List.filled(trips.size, List<Int>())
  for node, trip in trips {
    if trip is some(found) { users[found.hub].push(node) }
  }

  users
}

// A tie goes to the lower node.
pub fn worst_served(task: Task, layout: Layout) -> Worst? {
  var worst: Worst? = none
  for node, demand in task.demand {
    trip = task.trip(layout, node) else continue
    is_worse = worst is none or (worst is some(known) and trip.distance > known.distance)
    if demand > 0 and is_worse { worst = Worst { node, distance: trip.distance } }
  }

  worst
}

pub fn total_trip(task: Task, layout: Layout) -> Int {
  var total = 0
  for node, demand in task.demand {
    if task.trip(layout, node) is some(trip) { total += demand * trip.distance }
  }

  total
}
