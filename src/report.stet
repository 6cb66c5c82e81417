// What a caller gets back.

import ./layout { Layout, Trip, choices_are_nearest }
import ./measures {
  Worst, cost, demand_of, is_worst, missed_by, missed_nodes, objective, total_trip, travel, trip_at,
  worst_served,
}
import ./problem { Goal }
import ./swaps { Swap }
import ./task { Task, within }
import ./usage { Hub, describe_hubs }

pub data Placement {
  // The existing hubs and the new ones, in order of their nodes.
  hubs: List<Hub>,
  // For each node, its trip to the nearest hub, or none if it's unserved.
  trips: List<Trip?>,
  // For each node, the trip that it would make if that hub were lost.
  backups: List<Trip?>,
  // The served node with demand that has the longest trip. It's none if there's no such node.
  worst: Worst?,
  // The sum of demand times distance, over the nodes that are served.
  total_trip: Int,
  // The nodes that have demand and no hub in range, in order. If the goal has no range, any hub
  // that's connected is in range.
  missed: List<Int>,
  // What the new hubs cost together.
  cost: Int,
  // What the goal makes small: the worst trip, the total trip, the cost, or the missed demand.
  objective: Int,
  // The swaps that led here from the first layout, in order.
  swaps: List<Swap>,
}

// The nodes that were chosen for new hubs, in order.
pub fn Placement.new_sites(self) -> List<Int> {
  claim every node: Int {
    result.has(node) == any hub in @hubs { hub.node == node and not hub.is_existing }
  }

  @hubs.filter_map(hub => if hub.is_existing { none } else { hub.node })
}

// The nodes that have no hub, in order.
pub fn Placement.unserved(self) -> List<Int> {
  claim result == range_list(0, @trips.size).filter(node => trip_at(@trips, node) is none)

  var nodes = List<Int>()
  for node, trip in @trips {
    if trip is none { nodes.push(node) }
  }

  nodes
}

pub fn describe(task: Task, layout: Layout, take swaps: List<Swap>) -> Placement {
  proved require layout.is_settled(task.network)
  claim describes(result, task, layout)
  claim result.trips == task.trips(layout) and result.swaps == old swaps
  claim is_worst(task.demand, result.trips, task.demand.size, result.worst)
  claim result.total_trip == travel(task.demand, result.trips, task.demand.size)
  claim result.missed == missed_by(task.goal, task.demand, result.trips)
  claim result.cost == task.cost_of(layout.hubs)
  claim result.objective == objective(task, layout)
  claim result.objective == result.figure_for(task.goal, task.demand)
  claim every hub in result.hubs {
    hub.is_true_to(task.goal, task.demand, result.trips, result.backups)
  }

  claim are_in_order(result.hubs)

  proof choices_are_nearest(layout, task.network)
  trips = layout.choices.map(choices => within(choices.nearest, task.goal.cutoff()))
  backups = layout.choices.map(choices => within(choices.second, task.goal.cutoff()))

  Placement {
    hubs: describe_hubs(task, layout.hubs.keys().sorted(), trips, backups),
    trips,
    backups,
    worst: worst_served(task, layout),
    total_trip: total_trip(task, layout),
    missed: missed_nodes(task, layout),
    cost: cost(task, layout),
    objective: objective(task, layout),
    swaps,
  }
}

pub spec fn Placement.has_hub(self, node: Int) -> Bool {
  any hub in @hubs { hub.node == node }
}

pub spec fn Placement.hub_nodes(self) -> [Int] { @hubs.map(hub => hub.node) }

pub spec fn Placement.figure_for(self, goal: Goal, demand: [Int]) -> Int {
  match goal {
    :shortest_worst(_) => @worst?.distance else 0
    :shortest_total(_) => @total_trip
    :cover_within(_) => @cost
    :most_in_range(_, _) => demand_of(demand, @missed)
  }
}

pub spec fn describes(placement: Placement, task: Task, layout: Layout) -> Bool {
  placement.hubs.size == layout.hubs.size
    and (every node in layout.hubs { placement.has_hub(node) })
    and (every hub in placement.hubs {
      layout.hubs.has(hub.node) and hub.is_existing == task.existing.has(hub.node)
    })
    and placement.trips.size == layout.choices.size
    and placement.backups.size == layout.choices.size
    and every node, choices in layout.choices {
      placement.trips[node] == task.allowed(choices.nearest)
        and placement.backups[node] == task.allowed(choices.second)
    }
}

pub spec fn are_in_order(hubs: [Hub]) -> Bool {
  every at in 1..hubs.size { hubs[at - 1].node < hubs[at].node }
}
