// Finds a swap for the shortest total.

import ../forecast { Forecast, cheapest }
import ../layout { Layout }
import ../measures { objective }
import ../probe { Probe }
import ../skipping/prospects { Prospects }
import ../skipping/tallies { stock_by_zone }
import ../swaps { Swap, is_step, try_swap }
import ../task { Task }

// Moves a hub to the first site where one would help.
pub fn shorten_total(
  task: Task,
  edit layout: Layout,
  edit probe: Probe,
  prospects: Prospects,
  resume_at: Int,
) -> Swap? {
  proved require task.allows(layout), task.serves_all(layout), probe.is_ready(task.demand.size)
  proved require prospects.are_for(task.demand.size)
  claim probe.is_ready(task.demand.size)
  claim is_step(task, old layout, layout, result)
  claim if result is some(swap) {
    swap.improves(objective(task, old layout), objective(task, layout))
  }

  forecast = Forecast(task, layout, task.goal.cutoff())
  stocks = stock_by_zone(task, layout)
  for site in task.sites_from(resume_at) {
    if not prospects.may_help(site) or layout.hubs.has(site) { continue }
    if not stocks[task.zone_of(site)].could_get_hub(forecast) { continue }

    // This goal has no range or cutoff to keep a search out of empty land, so the margins do that.
    probe.visit_trimmed_catchment(task.network, layout, site, prospects.search_margins())
    replaced = cheapest(forecast.replaceable(task, layout, probe.visits)) else continue
    if replaced.change >= 0 { continue }
    if try_swap(task, edit layout, site, [replaced.hub]) is some(swap) { return swap }
  }

  none
}
