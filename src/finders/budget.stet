// Finds a swap on a budget.

import ../layout { Layout }
import ../measures { objective }
import ../probe { Probe }
import ../stakes { Stakes }
import ../swaps { Swap, is_step, try_swap }
import ../task { Task }

// Opens a site that reaches missed demand, or moves a hub to one, within the budget.
pub fn miss_less(
  task: Task,
  edit layout: Layout,
  edit probe: Probe,
  budget: Int,
  resume_at: Int,
) -> Swap? {
  proved require task.allows(layout), task.serves_all(layout), probe.is_ready(task.demand.size)
  proved require task.goal is :most_in_range(_, _), budget >= 0
  claim probe.is_ready(task.demand.size)
  claim is_step(task, old layout, layout, result)
  claim if result is some(swap) {
    swap.improves(objective(task, old layout), objective(task, layout))
  }

  stakes = Stakes(task, layout, budget)
  for site in task.sites_from(resume_at) {
    if not stakes.may_help(task, site) or layout.hubs.has(site) { continue }
    probe.visit_catchment(task.network, layout, site, task.goal.range())
    closed = stakes.hubs_to_close(task, layout, site, probe.visits) else continue
    if try_swap(task, edit layout, site, closed) is some(swap) { return swap }
  }

  none
}
