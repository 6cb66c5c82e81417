// Chooses a first layout that serves everyone who has to be served.

import ./layout { Layout }
import ./problem { Refusal }
import ./task { Task }

// Opens the site that's nearest to whoever is worst off, up to `count` times. It stops early if no
// site would shorten anyone's trip.
pub fn farthest_first(task: Task, count: Int) -> Layout fails Refusal {
  var layout = Layout(task.network, task.existing.keys())

  // It goes past the count only to find out how many hubs it takes to reach everyone.
  while task.new_hub_count(layout) < count or not task.is_met_by(layout) {
    site = site_for_farthest(task, layout) else break
    layout.open(task.network, site)
  }

  needed = task.new_hub_count(layout)
  if needed > count { fail :too_few_hubs(needed) }
  layout
}

// The best site for the farthest node whose trip could be shorter. A node with no hub is farthest.
fn site_for_farthest(task: Task, layout: Layout) -> Int? {
  var site: Int? = none, farthest = 0
  for node, best in task.ideal {
    ideal = best else continue
    trip = task.trip(layout, node) else return ideal.hub
    if trip.distance > ideal.distance and trip.distance > farthest {
      site = ideal.hub
      farthest = trip.distance
    }
  }

  site
}
