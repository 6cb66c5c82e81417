// Finds a swap for the shortest worst trip.

import ../forecast { Closable, Forecast, cheapest }
import ../layout { Choices, Layout, choices_are_nearest }
import ../measures { objective, worst_served }
import ../probe { Probe }
import ../skipping/tallies { stock_by_zone }
import ../swaps { Swap, is_movable, is_step, is_vacant, try_swap }
import ../task { Task }
import ../usage { users_by_node }

// A swap that would shorten the worst trip. `longest` is the longest trip that it would leave among
// those who now use either the hub that closes or the worst-served node's hub.
data Offer { site: Int, replaced: Closable, longest: Int }

// Makes the offer whose `longest` is least, so that a hub goes to the middle of its users at once.
// Going by the total would let a city hold a hub back to one node for each swap, and going by the
// whole network's worst trip would let two far-off hubs hold each other back in the same way.
pub fn shorten_worst(task: Task, edit layout: Layout, edit probe: Probe) -> Swap? {
  proved require task.allows(layout), task.serves_all(layout), probe.is_ready(task.demand.size)
  claim probe.is_ready(task.demand.size)
  claim is_step(task, old layout, layout, result)
  claim if result is some(swap) {
    swap.improves(objective(task, old layout), objective(task, layout))
  }

  offers = offers_for_worst(task, layout, edit probe)
  best = try offers.min_by(offer => (offer.longest, offer.replaced.change))
  try_swap(task, edit layout, best.site, [best.replaced.hub])
}

// Each site that would help makes one offer, with the hub whose closing leaves the least total.
fn offers_for_worst(task: Task, layout: Layout, edit probe: Probe) -> List<Offer> {
  proved require task.allows(layout), task.serves_all(layout), probe.is_ready(task.demand.size)
  claim probe.is_ready(task.demand.size)
  claim every offer in result {
    is_vacant(task, layout, offer.site) and is_movable(task, layout, offer.replaced.hub)
  }

  proof choices_are_nearest(layout, task.network)
  worst = worst_served(task, layout) else return []
  worst_hub = layout.choices[worst.node].nearest?.hub else panic("the worst-served node has a hub")
  users = users_by_node(layout.choices.map(choices => choices.nearest))
  cutoff = worst.distance - 1
  forecast = Forecast(task, layout, cutoff)
  stocks = stock_by_zone(task, layout)
  if not stocks[task.zone_of(worst.node)].could_get_hub(forecast) { return [] }

  // Only a site that's within the cutoff of the worst-served node can help.
  probe.visit_around(task.network, worst.node, cutoff)
  nearby = Set.of(probe.visits.map(visit => visit.node))
  var offers = List<Offer>()
  for site in task.sites {
    if not nearby.has(site) or layout.hubs.has(site) { continue }
    probe.visit_catchment(task.network, layout, site, cutoff)
    replaced = cheapest(forecast.replaceable(task, layout, probe.visits)) else continue
    longest = max(
      longest_after(task, layout, probe, replaced.hub, users[replaced.hub]),
      longest_after(task, layout, probe, replaced.hub, users[worst_hub]),
    )

    offers.push(Offer { site, replaced, longest })
  }

  offers
}

// The longest trip that anyone at these nodes would make, if one hub closed and the site that was
// last probed opened.
fn longest_after(task: Task, layout: Layout, probe: Probe, closed: Int, nodes: [Int]) -> Int {
  proved require layout.choices.size == task.demand.size, probe.is_ready(task.demand.size)
  proved require every node in nodes { 0 <= node < task.demand.size }

  var longest = 0
  for node in nodes {
    if not task.must_serve(node) { continue }
    Choices { nearest, second } = layout.choices[node]
    kept = if nearest?.hub == closed { second } else { nearest }
    longest = max(longest, min(kept?.distance else Int.max_value(), probe.distance_to(node)))
  }

  longest
}
