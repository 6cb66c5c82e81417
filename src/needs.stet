// Which new hubs are needed. One that isn't is spare: whoever it has in range has another hub too.

part proofs/needs

import ./layout { Layout, choices_are_nearest }
import ./task { Task, reaches }

// The new hubs that could each close and leave nobody out of range.
pub fn spare_hubs(task: Task, layout: Layout) -> List<Int> {
  proved require task.allows(layout)
  claim every hub: Int { result.has(hub) == is_spare(task, layout, hub) }

  proof choices_are_nearest(layout, task.network)
  var is_relied_on = List.filled(task.demand.size, false)
  for node in 0..task.demand.size {
    invariant every hub in 0..is_relied_on.size {
      is_relied_on[hub] == is_needed(task, layout, node, hub)
    }

    if only_hub(task, layout, node) is some(hub) { is_relied_on[hub] = true }
  }

  layout.hubs.keys().filter(hub => not is_relied_on[hub] and not task.existing.has(hub))
}

// The hub that a node relies on, if it has just one in range and the goal cares about it.
pub fn only_hub(task: Task, layout: Layout, node: Int) -> Int? {
  proved require layout.choices.size == task.demand.size, 0 <= node < task.demand.size
  claim every hub: Int { (result == hub) == relies_on(task, layout, node, hub) }

  choices = layout.choices[node]
  is_alone = task.is_in_range(choices.nearest) and not task.is_in_range(choices.second)
  matters = if task.goal is :cover_within(_) {
    task.must_serve(node)
  } else {
    task.demand[node] > 0
  }

  if is_alone and matters { choices.nearest?.hub } else { none }
}

pub spec fn relies_on(task: Task, layout: Layout, node: Int, hub: Int) -> Bool {
  0 <= node < layout.choices.size
    and node < task.demand.size
    and (if task.goal is :cover_within(_) {
      task.ideal[node] is not none
    } else {
      task.demand[node] > 0
    })
    and layout.choices[node].nearest?.hub == hub
    and reaches(task.goal, layout.choices[node].nearest)
    and not reaches(task.goal, layout.choices[node].second)
}

pub spec fn is_spare(task: Task, layout: Layout, hub: Int) -> Bool {
  layout.hubs.has(hub)
    and not task.existing.has(hub)
    and not is_needed(task, layout, task.demand.size, hub)
}

// One of the first `count` nodes relies on the hub.
pub spec fn is_needed(task: Task, layout: Layout, count: Int, hub: Int) -> Bool {
  any node in 0..count { relies_on(task, layout, node, hub) }
}

// The shortest worst and total keep their counts, so they may have a spare hub.
pub spec fn has_none_spare(task: Task, layout: Layout) -> Bool {
  task.goal is :shortest_worst(_) | :shortest_total(_)
    or every hub in layout.hubs { not is_spare(task, layout, hub) }
}

// Each spare hub is one that the goal keeps, or that a later swap can drop.
pub spec fn spares_can_wait(task: Task, layout: Layout) -> Bool {
  every hub in layout.hubs {
    if is_spare(task, layout, hub) {
      match task.goal {
        :shortest_worst(_) | :shortest_total(_) => true
        :cover_within(_) => task.price_at(hub) > 0
        :most_in_range(_, _) => false
      }
    }
  }
}
