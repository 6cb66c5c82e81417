// How good a layout is.

import ./layout { Layout }
import ./task { Task }

// The number that the goal makes small.
pub fn objective(task: Task, layout: Layout) -> Int {
  match task.goal {
    :shortest_worst(_) => worst_served(task, layout)?.distance else 0
    :shortest_total(_) => total_trip(task, layout)
    :cover_within(_) => task.new_hub_count(layout)
  }
}

pub data Worst { node: Int, distance: Int }

// A tie goes to the lower node.
pub fn worst_served(task: Task, layout: Layout) -> Worst? {
  var worst: Worst? = none
  for node, demand in task.demand {
    trip = task.trip(layout, node) else continue
    is_worse = worst is none or (worst is some(known) and trip.distance > known.distance)
    if demand > 0 and is_worse { worst = Worst { node, distance: trip.distance } }
  }

  worst
}

pub fn total_trip(task: Task, layout: Layout) -> Int {
  var total = 0
  for node, demand in task.demand {
    if task.trip(layout, node) is some(trip) { total += demand * trip.distance }
  }

  total
}
