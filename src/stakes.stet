// Works out what a swap would do to the missed demand. A hub's stake is the demand that only it has
// in range, so one search from a site prices its swap with every hub at once.

import ./layout { Layout, choices_are_nearest }
import ./measures { cost, demand_of, missed_among }
import ./needs { only_hub }
import ./probe { Visit, are_visits_in }
import ./problem { max_cost }
import ./skipping/tallies { Stock, missed_by_zone, stock_by_zone }
import ./task { Task, within_limit }

// It describes one layout, and must be made again when that changes.
pub type Stakes {
  money_left: Int,
  // For each node, the stake of the hub that's there.
  demand: List<Int>,
  // The new hubs that cost more than any with less at stake, so both rise along the list.
  ranked: List<Int>,
  // For each zone, its missed demand and its new hubs.
  missed: List<Int>,
  stocks: List<Stock>,
}

pub fn Stakes.new(task: Task, layout: Layout, budget: Int) -> Stakes {
  proved require task.allows(layout), budget >= 0
  claim result.are_about(task, layout)

  proof choices_are_nearest(layout, task.network)
  var demand = List.filled(task.demand.size, 0)
  for node, amount in task.demand {
    invariant demand.size == task.demand.size
    invariant every stake in demand { 0 <= stake <= task.demand[..node].sum() }

    prove task.demand[..node + 1].sum() <= task.demand.sum()
    prove layout.choices[node].are_nearest(task.network.edges, layout.hubs, node)
    if only_hub(task, layout, node) is some(hub) { demand[hub] += amount }
  }

  added = layout.hubs.keys().filter(hub => not task.existing.has(hub))
  var ranked = List<Int>(), highest = 0
  for (_, hub) in added.map(hub => (demand[hub], hub)).sorted() {
    invariant every kept in ranked { added.has(kept) }

    prove added.has(hub)
    if task.prices[hub] <= highest { continue }
    highest = task.prices[hub]
    ranked.push(hub)
  }

  missed = missed_by_zone(task, layout)
  stocks = stock_by_zone(task, layout)
  Stakes { money_left: budget - cost(task, layout), demand, ranked, missed, stocks }
}

// Of the hubs whose closing would make up a shortfall, the one with the least stake.
fn Stakes.least_for(self, task: Task, shortfall: Int) -> Int? {
  proved require @fit(task)
  claim if result is some(hub) { @ranked.has(hub) }

  @ranked.get(@ranked.partition_point(hub => task.prices[hub] < shortfall))
}

// Whether a site is worth a search. If it isn't, `hubs_to_close` would find no swap for it.
pub fn Stakes.may_help(self, task: Task, site: Int) -> Bool {
  proved require task.sites.has(site), @fit(task)

  zone = task.zone_of(site)
  if @missed[zone] == 0 { return false }
  if task.prices[site] <= @money_left { return true }
  shortfall = task.prices[site] - @money_left
  if @stocks[zone].could_pay(shortfall) { return true }

  // Only a hub in another zone could pay for the site, and all of its stake would be lost.
  @least_for(task, shortfall) is some(hub) and @demand[hub] < @missed[zone]
}

// The hubs to close so that opening a site is affordable and misses less: no hub if the money left
// is enough, or else the one that leaves the least missed. It's none if there's no such swap.
// `catchment` is that site's, for the goal's range.
pub fn Stakes.hubs_to_close(
  self,
  task: Task,
  layout: Layout,
  site: Int,
  catchment: [Visit],
) -> List<Int>? {
  proved require task.allows(layout), @are_about(task, layout), task.sites.has(site)
  proved require are_visits_in(task.network, catchment)
  claim if result is some(hubs) {
    every hub in hubs { layout.hubs.has(hub) and not task.existing.has(hub) }
  }

  proof choices_are_nearest(layout, task.network)
  gain = missed_among(task, layout, catchment)
  if gain == 0 { return none }
  if task.prices[site] <= @money_left { return [] }

  // Of the hubs whose users the site doesn't reach, only the one with the least stake can be best.
  shortfall = task.prices[site] - @money_left
  least = try @least_for(task, shortfall)
  var losses = Map.of_pairs([(least, @demand[least])])
  spec nodes = catchment.map(visit => visit.node)
  for at, visit in catchment {
    invariant every hub, loss in losses {
      layout.hubs.has(hub)
        and not task.existing.has(hub)
        and loss >= -demand_of(task.demand, nodes[..at])
    }

    proof within_limit(task, nodes[..at + 1])
    hub = only_hub(task, layout, visit.node) else continue
    if task.prices[hub] >= shortfall {
      losses.get_or_insert(hub, @demand[hub]) -= task.demand[visit.node]
    }
  }

  best = try losses.entry_list().min_by(entry => (entry.value, -task.prices[entry.key]))
  if best.value < gain { [best.key] } else { none }
}

pub spec fn Stakes.are_about(self, task: Task, layout: Layout) -> Bool {
  @fit(task) and every hub in @ranked { layout.hubs.has(hub) and not task.existing.has(hub) }
}

pub spec fn Stakes.fit(self, task: Task) -> Bool {
  @money_left >= -max_cost
    and @demand.size == task.demand.size
    and @missed.size == task.zones.count
    and @stocks.size == task.zones.count
    and (every stake in @demand { stake >= 0 })
    and every hub in @ranked { 0 <= hub < task.demand.size }
}
