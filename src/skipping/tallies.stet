// Counts what each zone has. That limits what any site there could do, so a site that can't help
// needs no search.

import ../forecast { Forecast }
import ../layout { Layout }
import ../task { Task }

// How many nodes in each zone have to be served, and aren't.
pub fn waiting_by_zone(task: Task, layout: Layout) -> List<Int> {
  proved require layout.choices.size == task.demand.size
  claim is_tally(task, result)

  var waiting = List.filled(task.zones.count, 0)
  for node in 0..task.demand.size {
    if task.is_waiting(layout, node) { waiting[task.zone_of(node)] += 1 }
  }

  waiting
}

// The demand in each zone that has no hub in range.
pub fn missed_by_zone(task: Task, layout: Layout) -> List<Int> {
  proved require layout.is_settled(task.network)
  claim is_tally(task, result)

  var missed = List.filled(task.zones.count, 0)
  for node, amount in task.demand {
    invariant every total in missed { 0 <= total <= task.demand[..node].sum() }

    if not task.is_in_range(layout.choices[node].nearest) { missed[task.zone_of(node)] += amount }
  }

  missed
}

// The new hubs in one zone: whether it has any, and the prices of the dearest two.
pub type Stock { has_any: Bool = false, dearest: Int = 0, next_dearest: Int = 0 }

pub fn stock_by_zone(task: Task, layout: Layout) -> List<Stock> {
  proved require task.allows(layout)
  claim result.size == task.zones.count and every stock in result { stock.dearest >= 0 }

  var stocks = List.filled(task.zones.count, Stock {})
  for hub in layout.hubs {
    if task.existing.has(hub) { continue }
    edit stock = stocks[task.zone_of(hub)]
    stock.has_any = true
    stock.next_dearest = max(stock.next_dearest, min(stock.dearest, task.prices[hub]))
    stock.dearest = max(stock.dearest, task.prices[hub])
  }

  stocks
}

// Whether a new hub could move to a site in this zone. Only a spare one can leave its own.
pub fn Stock.could_get_hub(self, forecast: Forecast) -> Bool {
  @has_any or not forecast.spares.is_empty()
}

// Whether closing one of these hubs could save this much.
pub fn Stock.could_pay(self, amount: Int) -> Bool { @dearest >= amount }

// Whether one or two of these hubs together cost more than this.
pub fn Stock.has_pair_dearer_than(self, price: Int) -> Bool {
  i128(@dearest) + @next_dearest > price
}

pub spec fn is_tally(task: Task, counts: [Int]) -> Bool {
  counts.size == task.zones.count and every count in counts { count >= 0 }
}
