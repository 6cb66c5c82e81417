// Which new hubs are needed. One that isn't is spare: whoever it has in range has another hub too.

part proofs/needs

import ./layout { Layout, choices_are_nearest }
import ./task { Task, fewer_cost_no_more, reaches }

// The new hubs that could each close and leave nobody out of range.
fn spare_hubs(task: Task, layout: Layout) -> List<Int> {
  proved require task.allows(layout)
  claim every hub: Int { result.has(hub) == is_spare(task, layout, hub) }

  proof choices_are_nearest(layout, task.network)
  var is_relied_on = List.filled(task.demand.size, false)
  for node in 0..task.demand.size {
    invariant every hub in 0..is_relied_on.size {
      is_relied_on[hub] == is_needed(task, layout, node, hub)
    }

    if only_hub(task, layout, node) is some(hub) { is_relied_on[hub] = true }
  }

  layout.hubs.keys().filter(hub => not is_relied_on[hub] and not task.existing.has(hub))
}

// The hub that a node relies on, if it has just one in range and the goal cares about it.
pub fn only_hub(task: Task, layout: Layout, node: Int) -> Int? {
  proved require layout.choices.size == task.demand.size, 0 <= node < task.demand.size
  claim every hub: Int { (result == hub) == relies_on(task, layout, node, hub) }

  choices = layout.choices[node]
  is_alone = task.is_in_range(choices.nearest) and not task.is_in_range(choices.second)
  matters = if task.goal is :cover_within(_) {
    task.must_serve(node)
  } else {
    task.demand[node] > 0
  }

  if is_alone and matters { choices.nearest?.hub } else { none }
}

// Closes the spare hubs that no swap could close by itself, and returns them.
pub fn close_idle(task: Task, edit layout: Layout) -> List<Int> {
  proved require task.allows(layout), task.serves_all(layout)
  claim task.allows(layout) and task.serves_all(layout) and has_none_idle(task, layout)
  claim every hub in result { (old layout).hubs.has(hub) }
  claim every hub: Int {
    layout.hubs.has(hub) == ((old layout).hubs.has(hub) and not result.has(hub))
  }

  claim layout.hubs.size <= old layout.hubs.size
  claim task.cost_of(layout.hubs) <= task.cost_of((old layout).hubs)

  proof choices_are_nearest(layout, task.network)
  var closed = List<Int>()
  if not layout.hubs.any(hub => may_idle(task, hub)) { return closed }
  loop {
    invariant task.allows(layout) and task.serves_all(layout)
    invariant every hub in closed { (old layout).hubs.has(hub) }
    invariant every hub: Int {
      layout.hubs.has(hub) == ((old layout).hubs.has(hub) and not closed.has(hub))
    }

    invariant layout.hubs.size <= old layout.hubs.size
    invariant task.cost_of(layout.hubs) <= task.cost_of((old layout).hubs)
    decreases layout.hubs.size

    proof choices_are_nearest(layout, task.network)

    // Two spare hubs may back each other up, so the dearer goes, and the rest are found again.
    idle = spare_hubs(task, layout).filter(hub => may_idle(task, hub))
    hub = idle.max_by(spare => task.prices[spare]) else return closed
    spec before = layout
    layout.close(task.network, hub)
    proof spare_can_close(task, before, layout, hub)
    proof fewer_cost_no_more(task, layout.hubs, before.hubs)
    closed.push(hub)
  }
}

// Whether this hub has to close as soon as it's spare. Closing it then wouldn't lower the
// objective, so that can't be left to a later swap.
fn may_idle(task: Task, hub: Int) -> Bool {
  require 0 <= hub < task.prices.size

  match task.goal {
    :shortest_worst(_) | :shortest_total(_) => false
    :cover_within(_) => task.prices[hub] == 0 and not task.existing.has(hub)
    :most_in_range(_, _) => not task.existing.has(hub)
  }
}

pub spec fn relies_on(task: Task, layout: Layout, node: Int, hub: Int) -> Bool {
  0 <= node < layout.choices.size
    and node < task.demand.size
    and (if task.goal is :cover_within(_) {
      task.ideal[node] is not none
    } else {
      task.demand[node] > 0
    })
    and layout.choices[node].nearest?.hub == hub
    and reaches(task.goal, layout.choices[node].nearest)
    and not reaches(task.goal, layout.choices[node].second)
}

pub spec fn is_spare(task: Task, layout: Layout, hub: Int) -> Bool {
  layout.hubs.has(hub)
    and not task.existing.has(hub)
    and not is_needed(task, layout, task.demand.size, hub)
}

// One of the first `count` nodes relies on the hub.
pub spec fn is_needed(task: Task, layout: Layout, count: Int, hub: Int) -> Bool {
  any node in 0..count { relies_on(task, layout, node, hub) }
}

// The shortest worst and total keep their counts, so they may have a spare hub.
pub spec fn has_none_spare(task: Task, layout: Layout) -> Bool {
  task.goal is :shortest_worst(_) | :shortest_total(_)
    or every hub in layout.hubs { not is_spare(task, layout, hub) }
}

pub spec fn has_none_idle(task: Task, layout: Layout) -> Bool {
  every hub in layout.hubs {
    if is_spare(task, layout, hub) {
      match task.goal {
        :shortest_worst(_) | :shortest_total(_) => true
        :cover_within(_) => task.price_at(hub) > 0
        :most_in_range(_, _) => false
      }
    }
  }
}
