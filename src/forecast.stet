// Works out what closing each hub would do, from each node's nearest and second-nearest hub. So one
// search from a site prices its swap with every hub at once.

import ./layout { Layout, Trip }
import ./probe { Visit }
import ./task { Task, within }

// What closing a hub would do to its users. Those with another hub in range go there, and `detour`
// is what that adds to the total trip. The rest are stranded.
data Closing { hub: Int, stranded: Int = 0, detour: Int = 0 }

// A hub that could close and strand nobody, and how the total trip would then have changed.
pub data Spare { hub: Int, change: Int }

// It describes one layout, which has to serve everyone, and must be made again when that changes.
pub type Forecast {
  // The longest trip to allow. It may be shorter than some trips are now.
  pub readonly range: Int,
  // How many nodes have a trip that's longer than that.
  too_far: Int,
  closings: List<Closing>,
  // For each node that has a hub, where that is in `closings`.
  positions: List<Int?>,
}

pub fn Forecast.new(task: Task, layout: Layout, range: Int) -> Forecast {
  claim result.is_about(layout)

  var closings = layout.hubs.map(hub => Closing { hub }), too_far = 0
  var positions = List<Int?>.filled(task.demand.size, none)
  for at, closing in closings { positions[closing.hub] = at }

  for node, choices in layout.choices {
    if not task.must_serve(node) { continue }
    nearest = nearest_trip(layout, node)
    edit closing = closings[position(positions, nearest.hub)]
    if nearest.distance > range {
      too_far += 1
    } else if within(choices.second, range) is some(second) {
      closing.detour += task.demand[node] * (second.distance - nearest.distance)
    } else {
      closing.stranded += 1
    }
  }

  Forecast { range, too_far, closings, positions }
}

// The hubs that could each close once a site had opened, and leave every trip in range.
// `catchment` is that site's, for this range. Pass an empty one to open nothing.
pub fn Forecast.spares(self, task: Task, layout: Layout, catchment: [Visit]) -> List<Spare> {
  claim if @is_about(layout) {
    every spare in result { layout.hubs.has(spare.hub) }
  }

  var closings = copy @closings, too_far = @too_far, saving = 0
  for visit in catchment {
    if not task.must_serve(visit.node) { continue }
    demand = task.demand[visit.node]
    nearest = nearest_trip(layout, visit.node)
    saving += demand * max(nearest.distance - visit.distance, 0)
    if nearest.distance > @range {
      too_far -= 1
      continue
    }

    // If this node's hub closed, it would go to the site, in place of what was forecast.
    edit closing = closings[position(@positions, nearest.hub)]
    closing.detour += demand * max(visit.distance - nearest.distance, 0)
    if within(layout.choices[visit.node].second, @range) is some(second) {
      closing.detour -= demand * (second.distance - nearest.distance)
    } else {
      closing.stranded -= 1
    }
  }

  if too_far > 0 { return [] }
  closings.retain(closing => closing.stranded == 0)
  closings.map(closing => Spare { hub: closing.hub, change: closing.detour - saving })
}

fn nearest_trip(layout: Layout, node: Int) -> Trip {
  layout.choices[node].nearest else panic("the layout serves everyone")
}

fn position(positions: [Int?], hub: Int) -> Int { positions[hub] else panic("the hub is open") }

pub spec fn Forecast.is_about(self, layout: Layout) -> Bool {
  every closing in @closings { layout.hubs.has(closing.hub) }
}
