// Finds a swap for covering.

import ../forecast { Forecast }
import ../layout { Layout }
import ../measures { objective }
import ../needs { has_none_spare }
import ../probe { Probe }
import ../problem { max_cost }
import ../skipping/tallies { stock_by_zone }
import ../spares { hub_to_drop }
import ../swaps { Swap, is_movable, is_sound, is_step, is_vacant, try_swap }
import ../task { Task }

// Drops a spare hub, or else replaces one or two hubs with a site that costs less.
pub fn lower_cost(task: Task, edit layout: Layout, edit probe: Probe, resume_at: Int) -> Swap? {
  proved require task.goal is :cover_within(_),
    is_sound(task, layout),
    probe.is_ready(task.demand.size)
  claim probe.is_ready(task.demand.size)
  claim is_step(task, old layout, layout, result)
  claim if result is some(swap) {
    swap.improves(objective(task, old layout), objective(task, layout))
  } else {
    has_none_spare(task, layout)
  }

  claim if result?.opened is not none { has_none_spare(task, old layout) }

  forecast = Forecast(task, layout, task.goal.cutoff())
  if hub_to_drop(task, forecast) is some(hub) { return try_swap(task, edit layout, none, [hub]) }

  stocks = stock_by_zone(task, layout)
  for site in task.sites_from(resume_at) {
    invariant identical(layout, old layout)

    // No hub is spare, so a site can only replace those in its own zone, and has to cost less.
    if not stocks[task.zone_of(site)].has_pair_dearer_than(task.prices[site]) { continue }
    if layout.hubs.has(site) { continue }
    probe.visit_catchment(task.network, layout, site, forecast.cutoff)
    hubs = forecast.replaceable(task, layout, probe.visits).map(closable => closable.hub)
    if replace_hubs(task, edit layout, site, hubs) is some(swap) { return swap }
  }

  none
}

// Opens the site in place of one or two of these hubs, if they cost more than it does.
fn replace_hubs(task: Task, edit layout: Layout, site: Int, hubs: [Int]) -> Swap? {
  proved require task.allows(layout), is_vacant(task, layout, site)
  proved require every hub in hubs { is_movable(task, layout, hub) }
  claim is_step(task, old layout, layout, result)
  claim if result is some(swap) {
    swap.improves(objective(task, old layout), objective(task, layout))
  }

  prove every hub in hubs { 0 <= hub < task.prices.size }
  prove every price in task.prices { price <= max_cost }
  dearest = try hubs.max_by(hub => task.prices[hub])
  if task.prices[dearest] > task.prices[site] {
    return try_swap(task, edit layout, site, [dearest])
  }

  // Two hubs that could each close may not both be able to, if they back each other up.
  for at, first in hubs {
    invariant identical(layout, old layout)

    for second in hubs[at + 1..] {
      if task.prices[first] + task.prices[second] <= task.prices[site] { continue }
      if try_swap(task, edit layout, site, [first, second]) is some(swap) { return swap }
    }
  }

  none
}
