// Works out what closing each hub would do, from each node's nearest and second-nearest hub. So one
// search from a site prices its swap with every hub at once.

import ./layout { Layout, Trip, choices_are_nearest }
import ./needs { is_needed, is_spare }
import ./probe { Visit, are_visits_in }
import ./problem { max_travel }
import ./task { Task, under_ceiling, within, within_limit }

// What closing a hub would do to its users. Those with another hub within the cutoff go there, and
// `detour` is what that adds to the total trip. The rest are stranded.
data Closing { hub: Int, stranded: Int = 0, detour: Int = 0 }

fn Closing.is_possible(self, task: Task) -> Bool { @stranded == 0 and not task.existing.has(@hub) }

// A hub that could close and strand nobody, and how the total trip would then have changed.
pub data Closable { hub: Int, change: Int }

pub fn cheapest(hubs: [Closable]) -> Closable? { hubs.min_by(closable => closable.change) }

// It describes one layout, which has to serve everyone, and must be made again when that changes.
pub type Forecast {
  // The longest trip to allow. It may be shorter than some trips are now.
  pub readonly cutoff: Int,
  // How many nodes have a trip that's longer than that.
  too_far: Int,
  closings: List<Closing>,
  // For each node that has a hub, where that is in `closings`.
  positions: List<Int?>,
  // The spare hubs, which could each close now and strand nobody.
  pub readonly spares: List<Closable>,
  // The position of the one among those that's cheapest to close.
  cheapest: Int?,
}

pub fn Forecast.new(task: Task, layout: Layout, cutoff: Int) -> Forecast {
  proved require task.allows(layout), task.serves_all(layout)
  claim result.is_about(layout)

  claim every spare in result.spares { layout.hubs.has(spare.hub) }

  spec is_covering = task.goal == :cover_within(cutoff)
  claim if is_covering {
    every hub: Int {
      is_spare(task, layout, hub) == any spare in result.spares { spare.hub == hub }
    }
  }

  proof choices_are_nearest(layout, task.network)
  var closings = layout.hubs.map(hub => Closing { hub }), too_far = 0
  var positions = List<Int?>.filled(task.demand.size, none)
  for at, closing in closings {
    invariant every done in 0..at { has_position(positions, closings.size, closings[done].hub) }
    invariant every done in 0..at { positions[closings[done].hub] == done }

    positions[closing.hub] = at
  }

  for node, choices in layout.choices {
    invariant 0 <= too_far <= node
    invariant every closing in closings {
      closing.is_within(node, range_list(0, node).sum(done => task.ceiling(done)))
    }

    invariant every closing in closings { layout.hubs.has(closing.hub) }
    invariant closings.size == layout.hubs.size and every at, closing in closings {
      closing.hub == layout.hubs.keys()[at] and closing.stranded >= 0
    }

    invariant if is_covering {
      every closing in closings {
        (closing.stranded > 0) == is_needed(task, layout, node, closing.hub)
      }
    }

    proof within_limit(task, range_list(0, node + 1))
    if not task.must_serve(node) { continue }
    nearest = nearest_trip(layout, node)
    edit closing = closings[position(positions, nearest.hub)]
    if nearest.distance > cutoff {
      too_far += 1
    } else if within(choices.second, cutoff) is some(second) {
      proof under_ceiling(task, node, second.distance - nearest.distance)
      closing.detour += task.demand[node] * (second.distance - nearest.distance)
    } else {
      closing.stranded += 1
    }
  }

  proof within_limit(task, range_list(0, task.demand.size))
  places = List.filled_by(closings.size, at => at).filter(at => closings[at].is_possible(task))
  spares = places.map(at => Closable { hub: closings[at].hub, change: closings[at].detour })
  prove every at in 0..closings.size {
    if closings[at].is_possible(task) {
      any spare in spares { spare.hub == closings[at].hub }
    }
  } by {
    prove places.has(at)
  }

  prove every hub in layout.hubs {
    any closing in closings { closing.hub == hub }
  }

  cheapest = places.min_by(at => closings[at].detour)
  Forecast { cutoff, too_far, closings, positions, spares, cheapest }
}

// The new hubs that could each close once a site had opened, and leave every trip within the
// cutoff. `catchment` is that site's, for this cutoff.
//
// Of the hubs whose users the site doesn't reach, it lists only the one that was cheapest anyway,
// since no other could be a better choice. So its time doesn't depend on how many hubs there are.
pub fn Forecast.replaceable(
  self,
  task: Task,
  layout: Layout,
  catchment: [Visit],
) -> List<Closable> {
  proved require task.allows(layout), task.serves_all(layout)
  proved require @is_about(layout), are_visits_in(task.network, catchment)
  claim every closable in result {
    layout.hubs.has(closable.hub) and not task.existing.has(closable.hub)
  }

  proof choices_are_nearest(layout, task.network)
  spec nodes = catchment.map(visit => visit.node)
  var closings = Map<Int, Closing>(), too_far = @too_far, saving = 0
  if @cheapest is some(place) { closings[place] = @closings[place] }
  for at, visit in catchment {
    invariant too_far >= -at and 0 <= saving <= nodes[..at].sum(done => task.ceiling(done))
    invariant every _, closing in closings {
      closing.is_within(
        task.demand.size + at,
        max_travel + nodes[..at].sum(done => task.ceiling(done)),
      )
    }

    invariant every _, closing in closings { layout.hubs.has(closing.hub) }

    proof within_limit(task, nodes[..at + 1])
    if not task.must_serve(visit.node) { continue }
    demand = task.demand[visit.node]
    nearest = nearest_trip(layout, visit.node)
    proof under_ceiling(task, visit.node, max(nearest.distance - visit.distance, 0))
    saving += demand * max(nearest.distance - visit.distance, 0)
    if nearest.distance > @cutoff {
      too_far -= 1
      continue
    }

    // If this node's hub closed, it would go to the site, in place of what was forecast.
    place = position(@positions, nearest.hub)
    edit closing = closings.get_or_insert(place, @closings[place])
    proof under_ceiling(task, visit.node, max(visit.distance - nearest.distance, 0))
    closing.detour += demand * max(visit.distance - nearest.distance, 0)
    if within(layout.choices[visit.node].second, @cutoff) is some(second) {
      proof under_ceiling(task, visit.node, second.distance - nearest.distance)
      closing.detour -= demand * (second.distance - nearest.distance)
    } else {
      closing.stranded -= 1
    }
  }

  proof within_limit(task, nodes)
  if too_far > 0 { return [] }
  possible = closings.entry_list().filter(entry => entry.value.is_possible(task))
  possible.sorted_by(entry => entry.key).map(entry => {
    Closable { hub: entry.value.hub, change: entry.value.detour - saving }
  })
}

fn nearest_trip(layout: Layout, node: Int) -> Trip {
  proved require 0 <= node < layout.choices.size, layout.choices[node].nearest is not none

  layout.choices[node].nearest else panic("the layout serves everyone")
}

fn position(positions: [Int?], hub: Int) -> Int {
  proved require 0 <= hub < positions.size, positions[hub] is not none

  positions[hub] else panic("the hub is open")
}

pub spec fn Forecast.is_about(self, layout: Layout) -> Bool {
  0 <= @too_far
    and (if @cheapest is some(at) { 0 <= at < @closings.size })
    and (every hub in layout.hubs { has_position(@positions, @closings.size, hub) })
    and every closing in @closings {
      layout.hubs.has(closing.hub) and closing.is_within(layout.choices.size, max_travel)
    }
}

spec fn has_position(positions: [Int?], count: Int, hub: Int) -> Bool {
  0 <= hub < positions.size and positions[hub] is some(at) and 0 <= at < count
}

// Limits on its figures, which show that they can't overflow.
spec fn Closing.is_within(self, nodes: Int, travel: Int) -> Bool {
  -nodes <= @stranded <= nodes and -travel <= @detour <= travel
}
