// Closes spare hubs, when covering or on a budget.

import ./forecast { Forecast }
import ./layout { Layout, choices_are_nearest }
import ./needs { has_none_spare, is_spare, spare_can_close, spare_hubs, spares_can_wait }
import ./task { Task }

// While the search goes on, some spare hubs can wait. At its limit on swaps, none can.
pub type Occasion = mid_search | at_limit

// Closes the spare hubs that can't wait, and returns them.
pub fn close_spares(task: Task, edit layout: Layout, occasion: Occasion) -> List<Int> {
  proved require task.allows(layout), task.serves_all(layout)
  proved require occasion is :mid_search or task.goal is :cover_within(_)
  claim task.allows(layout) and task.serves_all(layout) and spares_can_wait(task, layout)
  claim if occasion is :at_limit { has_none_spare(task, layout) }
  claim only_closed(old layout, layout, result)
  claim task.cost_of(layout.hubs) <= task.cost_of((old layout).hubs)
  claim if has_none_spare(task, old layout) { identical(layout, old layout) and result.is_empty() }

  // Two spare hubs may back each other up, so they're found again each time that one closes.
  var closed = List<Int>()
  while next_to_close(task, layout, occasion) is some(hub) {
    invariant only_closed(old layout, layout, closed)
    invariant task.cost_of(layout.hubs) <= task.cost_of((old layout).hubs)
    decreases layout.hubs.size

    spec before = layout
    layout.close(task.network, hub)
    proof spare_can_close(task, before, layout, hub)
    closed.push(hub)
  }

  closed
}

// The dearest spare hub that can't wait. At the limit, it's the one that the search would have
// dropped next.
fn next_to_close(task: Task, layout: Layout, occasion: Occasion) -> Int? {
  proved require task.allows(layout), task.serves_all(layout)
  proved require occasion is :mid_search or task.goal is :cover_within(_)
  claim if result is some(hub) {
    is_spare(task, layout, hub) and task.goal is :cover_within(_) | :most_in_range(_, _)
  } else {
    spares_can_wait(task, layout) and (occasion is :mid_search or has_none_spare(task, layout))
  }

  match occasion {
    :at_limit => hub_to_drop(task, Forecast(task, layout, task.goal.cutoff()))
    :mid_search => {
      // This saves a pass over the network.
      if layout.hubs.all(hub => can_wait(task, hub)) { return none }
      due = spare_hubs(task, layout).filter(hub => not can_wait(task, hub))
      due.max_by(hub => task.prices[hub])
    }
  }
}

// Whether this hub may stay open once it's spare. When covering or on a budget, a new one may only
// if a later swap could drop it, and a swap has to lower the objective.
fn can_wait(task: Task, hub: Int) -> Bool {
  require 0 <= hub < task.prices.size

  match task.goal {
    :shortest_worst(_) | :shortest_total(_) => true
    :cover_within(_) => task.prices[hub] > 0 or task.existing.has(hub)
    :most_in_range(_, _) => task.existing.has(hub)
  }
}

// The dearest spare hub, and of those, the one whose users would go least out of their way.
pub fn hub_to_drop(task: Task, forecast: Forecast) -> Int? {
  proved require every spare in forecast.spares { 0 <= spare.hub < task.prices.size }

  forecast.spares.min_by(spare => (-task.prices[spare.hub], spare.change))?.hub
}

// These hubs closed, and nothing else changed.
pub spec fn only_closed(before: Layout, after: Layout, closed: [Int]) -> Bool {
  after.hubs.size <= before.hubs.size
    and (every hub in closed { before.hubs.has(hub) })
    and every hub: Int {
      after.hubs.has(hub) == (before.hubs.has(hub) and not closed.has(hub))
    }
}
