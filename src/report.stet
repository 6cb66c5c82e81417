// What a caller gets back.

import ./layout { Layout, Trip }
import ./measures { Worst, is_worst, objective, total_trip, travel, worst_served }
import ./problem { Goal }
import ./swaps { Swap }
import ./task { Task, within }

pub data Placement {
  // The existing hubs and the new ones, in order of their nodes.
  hubs: List<Hub>,
  // For each node, its trip to the nearest hub, or none if it's unserved.
  trips: List<Trip?>,
  // For each node, the trip that it would make if that hub were lost.
  backups: List<Trip?>,
  // The served node with demand that has the longest trip. It's none if there's no such node.
  worst: Worst?,
  // The sum of demand times distance, over the nodes that are served.
  total_trip: Int,
  // What the goal makes small: the worst trip, the total trip, or the number of new hubs.
  objective: Int,
  // The swaps that led here from the first layout, in order.
  swaps: List<Swap>,
}

pub data Hub {
  node: Int,
  is_existing: Bool,
  // The nodes that it serves, in order, and their total demand.
  users: List<Int>,
  demand: Int,
  loss: Loss,
}

// What would happen if just this hub were lost, and its users went to their backups.
pub data Loss {
  // The users that have no backup, in order. They aren't counted in the two figures below.
  stranded: List<Int>,
  // How much farther the other users would go, as a sum of demand times distance.
  extra_trip: Int,
  // The worst trip in the whole network afterward, or 0 if nobody with demand would be served.
  worst_trip: Int,
}

// The nodes that were chosen for new hubs, in order.
pub fn Placement.new_sites(self) -> List<Int> {
  @hubs.filter_map(hub => if hub.is_existing { none } else { hub.node })
}

// The nodes that have no hub, in order.
pub fn Placement.unserved(self) -> List<Int> {
  var nodes = List<Int>()
  for node, trip in @trips {
    if trip is none { nodes.push(node) }
  }

  nodes
}

pub fn describe(task: Task, layout: Layout, take swaps: List<Swap>) -> Placement {
  claim describes(result, task, layout)
  claim result.trips == task.trips(layout) and result.swaps == old swaps
  claim is_worst(task.demand, result.trips, task.demand.size, result.worst)
  claim result.total_trip == travel(task.demand, result.trips, task.demand.size)
  claim result.objective == objective(task, layout)
  claim result.objective == result.figure_for(task.goal, task.existing.size)

  trips = layout.choices.map(choices => within(choices.nearest, task.goal.range()))
  backups = layout.choices.map(choices => within(choices.second, task.goal.range()))

  users = users_by_node(trips)
  nodes = layout.hubs.keys().sorted()

  // Whichever hub is lost, the longest trip to any other is to one of these two.
  longest = nodes.map(hub => Trip { hub, distance: longest_trip(task.demand, trips, users[hub]) })
  leaders = longest.sorted_by(trip => -trip.distance).first_items(2)

  hubs = nodes.map(node => Hub {
    node,
    is_existing: task.existing.has(node),
    users: users[node],
    demand: users[node].sum(user => task.demand[user]),
    loss: Loss {
      stranded: users[node].filter(user => backups[user] is none),
      extra_trip: users[node].sum(user => task.demand[user] * detour(trips[user], backups[user])),
      worst_trip: max(
        longest_trip(task.demand, backups, users[node]),
        leaders.first_where(trip => trip.hub != node)?.distance else 0,
      ),
    },
  })

  Placement {
    hubs,
    trips,
    backups,
    worst: worst_served(task, layout),
    total_trip: total_trip(task, layout),
    objective: objective(task, layout),
    swaps,
  }
}

// The longest of these nodes' trips that anyone makes, or 0 if there is none.
fn longest_trip(demand: [Int], trips: [Trip?], nodes: [Int]) -> Int {
  nodes.filter(node => demand[node] > 0).filter_map(node => trips[node]?.distance).max() else 0
}

// A stranded node makes no detour.
fn detour(trip: Trip?, backup: Trip?) -> Int {
  if trip is some(usual) and backup is some(longer) { longer.distance - usual.distance } else { 0 }
}

// Item n lists the nodes whose trips end at node n.
fn users_by_node(trips: [Trip?]) -> List<List<Int>> {
  var users = List.filled(trips.size, List<Int>())
  for node, trip in trips {
    if trip is some(found) { users[found.hub].push(node) }
  }

  users
}

pub spec fn Placement.has_hub(self, node: Int) -> Bool {
  any hub in @hubs { hub.node == node }
}

pub spec fn Placement.figure_for(self, goal: Goal, existing_count: Int) -> Int {
  match goal {
    :shortest_worst(_) => @worst?.distance else 0
    :shortest_total(_) => @total_trip
    :cover_within(_) => @hubs.size - existing_count
  }
}

pub spec fn describes(placement: Placement, task: Task, layout: Layout) -> Bool {
  placement.hubs.size == layout.hubs.size
    and (every node in layout.hubs { placement.has_hub(node) })
    and (every hub in placement.hubs {
      layout.hubs.has(hub.node) and hub.is_existing == task.existing.has(hub.node)
    })
    and placement.trips.size == layout.choices.size
    and placement.backups.size == layout.choices.size
    and every node, choices in layout.choices {
      placement.trips[node] == task.allowed(choices.nearest)
        and placement.backups[node] == task.allowed(choices.second)
    }
}
