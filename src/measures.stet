// How good a layout is.

import ./layout { Layout, Trip, choices_are_nearest }
import ./probe { Visit, are_visits_in }
import ./problem { Goal, max_cost, max_travel }
import ./task {
  Task, cost_is_bounded, demand_at, prices_add_up, reaches, under_ceiling, within_limit,
}

// The number that the goal makes small.
pub fn objective(task: Task, layout: Layout) -> Int {
  proved require layout.is_settled(task.network)
  claim is_score(task, layout, result) and result >= 0

  match task.goal {
    :shortest_worst(_) => worst_served(task, layout)?.distance else 0
    :shortest_total(_) => total_trip(task, layout)
    :cover_within(_) => cost(task, layout)
    :most_in_range(_, _) => missed_demand(task, layout)
  }
}

// What the new hubs cost together.
pub fn cost(task: Task, layout: Layout) -> Int {
  proved require layout.is_settled(task.network)
  claim result == task.cost_of(layout.hubs) and 0 <= result <= max_cost

  proof choices_are_nearest(layout, task.network)
  proof prices_add_up(task, layout.hubs.keys())
  proof cost_is_bounded(task, layout.hubs)
  hubs = layout.hubs.keys()
  var total = 0
  for at, hub in hubs {
    invariant total == hubs[..at].sum(done => task.price_at(done))

    prove hubs[..at + 1].sum(done => task.price_at(done)) <= hubs.sum(done => task.price_at(done))
    total += task.prices[hub]
  }

  total
}

// The nodes that have demand and no hub in range, in order.
pub fn missed_nodes(task: Task, layout: Layout) -> List<Int> {
  proved require layout.is_settled(task.network)
  claim result == missed_by(task.goal, task.demand, task.trips(layout))

  proof choices_are_nearest(layout, task.network)
  var nodes = List<Int>()
  for node, demand in task.demand {
    invariant nodes == range_list(0, node)
      .filter(done => is_missed(task.goal, task.demand, task.trips(layout), done))

    if demand > 0 and not task.is_in_range(layout.choices[node].nearest) { nodes.push(node) }
  }

  nodes
}

pub fn missed_demand(task: Task, layout: Layout) -> Int {
  proved require layout.is_settled(task.network)
  claim result == demand_of(task.demand, missed_by(task.goal, task.demand, task.trips(layout)))
  claim result >= 0

  total_demand(task, missed_nodes(task, layout))
}

// The missed demand at the nodes that a probe visited.
pub fn missed_among(task: Task, layout: Layout, visits: [Visit]) -> Int {
  proved require layout.choices.size == task.demand.size, are_visits_in(task.network, visits)
  claim 0 <= result <= max_travel

  spec nodes = visits.map(visit => visit.node)
  var total = 0
  for at, visit in visits {
    invariant 0 <= total <= demand_of(task.demand, nodes[..at])

    proof within_limit(task, nodes[..at + 1])
    if not task.is_in_range(layout.choices[visit.node].nearest) { total += task.demand[visit.node] }
  }

  total
}

pub data Worst { node: Int, distance: Int }

// A tie goes to the lower node.
pub fn worst_served(task: Task, layout: Layout) -> Worst? {
  proved require layout.is_settled(task.network)
  claim is_worst(task.demand, task.trips(layout), task.demand.size, result)

  var worst: Worst? = none
  for node, demand in task.demand {
    trip = task.trip(layout, node) else continue
    is_worse = worst is none or (worst is some(known) and trip.distance > known.distance)
    if demand > 0 and is_worse { worst = Worst { node, distance: trip.distance } }
  }

  worst
}

pub fn total_trip(task: Task, layout: Layout) -> Int {
  proved require layout.is_settled(task.network)
  claim result == travel(task.demand, task.trips(layout), task.demand.size) and result >= 0

  proof choices_are_nearest(layout, task.network)
  var total = 0
  for node, demand in task.demand {
    invariant total == travel(task.demand, task.trips(layout), node)
    invariant 0 <= total <= range_list(0, node).sum(done => task.ceiling(done))

    if task.trip(layout, node) is some(trip) {
      proof within_limit(task, range_list(0, node + 1))
      proof under_ceiling(task, node, trip.distance)
      total += demand * trip.distance
    }
  }

  total
}

pub spec fn is_score(task: Task, layout: Layout, value: Int) -> Bool {
  is_objective(task.goal, task.demand, task.trips(layout), task.cost_of(layout.hubs), value)
}

// Whether this is the goal's objective, for these trips and this cost of the new hubs.
pub spec fn is_objective(
  goal: Goal,
  demand: [Int],
  trips: [Trip?],
  spent: Int,
  value: Int,
) -> Bool {
  match goal {
    :shortest_worst(_) => is_longest(demand, trips, value)
    :shortest_total(_) => value == travel(demand, trips, demand.size)
    :cover_within(_) => value == spent
    :most_in_range(_, _) => value == demand_of(demand, missed_by(goal, demand, trips))
  }
}

// No trip from a node that has demand is longer, and one is just this long, unless the length is 0.
spec fn is_longest(demand: [Int], trips: [Trip?], length: Int) -> Bool {
  (every node in 0..demand.size {
    if demand[node] > 0 and trip_at(trips, node) is some(trip) { trip.distance <= length }
  })
    and (length == 0
      or any node in 0..demand.size { demand[node] > 0 and trip_length(trips, node) == length })
}

// Among the first `count` nodes, nobody who's served travels farther than the worst, and no
// lower node travels as far.
pub spec fn is_worst(demand: [Int], trips: [Trip?], count: Int, worst: Worst?) -> Bool {
  is_real = if worst is some(found) {
    found.node < count
      and demand_at(demand, found.node) > 0
      and trip_length(trips, found.node) == found.distance
  } else {
    true
  }

  is_real and every node in 0..count {
    if demand_at(demand, node) > 0 and trip_length(trips, node) is some(length) {
      worst is some(found)
        and (length < found.distance or (length == found.distance and found.node <= node))
    }
  }
}

// The sum of demand times distance, over the first `count` nodes.
pub spec fn travel(demand: [Int], trips: [Trip?], count: Int) -> Int {
  range_list(0, count).sum(node => demand_at(demand, node) * (trip_length(trips, node) else 0))
}

pub spec fn demand_of(demand: [Int], nodes: [Int]) -> Int {
  nodes.sum(node => demand_at(demand, node))
}

pub spec fn missed_by(goal: Goal, demand: [Int], trips: [Trip?]) -> [Int] {
  range_list(0, demand.size).filter(node => is_missed(goal, demand, trips, node))
}

spec fn is_missed(goal: Goal, demand: [Int], trips: [Trip?], node: Int) -> Bool {
  demand_at(demand, node) > 0 and not reaches(goal, trip_at(trips, node))
}

spec fn trip_length(trips: [Trip?], node: Int) -> Int? { trip_at(trips, node)?.distance }

pub spec fn trip_at(trips: [Trip?], node: Int) -> Trip? {
  if 0 <= node < trips.size { trips[node] } else { none }
}

pub fn total_demand(task: Task, nodes: [Int]) -> Int {
  proved require are_nodes(task, nodes)
  claim result == nodes.sum(node => demand_at(task.demand, node))

  var total = 0
  for at, node in nodes {
    invariant total == nodes[..at].sum(done => demand_at(task.demand, done)) and total >= 0

    proof within_limit(task, nodes[..at + 1])
    total += task.demand[node]
  }

  total
}

pub spec fn are_nodes(task: Task, nodes: [Int]) -> Bool {
  nodes.all_distinct(node => node) and every node in nodes { 0 <= node < task.demand.size }
}
