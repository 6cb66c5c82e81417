// Chooses a first layout that a budget can pay for.

import ./layout { Layout, choices_are_nearest }
import ./measures { cost, missed_among, missed_demand }
import ./needs { close_idle, has_none_idle }
import ./probe { Probe }
import ./seeding { Bid, is_better }
import ./skipping/tallies { missed_by_zone }
import ./task { Task, opening_adds_its_price }

// Buys the most missed demand for the price, again and again. Cheap sites can use up the money for
// a dear one that's worth more than all of them, so it also tries starting with the biggest gain.
pub fn greedy_spend(task: Task, budget: Int) -> Layout {
  proved require task.goal is :most_in_range(given, _) and given == budget and budget >= 0
  claim task.allows(result) and task.cost_of(result.hubs) <= budget and has_none_idle(task, result)

  start = Layout(task.network, task.existing.keys())
  prove task.cost_of(start.hubs) == 0
  var probe = Probe(task.demand.size)
  bids = first_bids(task, start, budget, edit probe)
  biggest = bids.max_by(bid => (bid.gain, -bid.price)) else return start

  var thrifty = copy start, bold = copy start
  spend(task, edit thrifty, bids, budget, edit probe)
  bold.open(task.network, biggest.site)
  proof opening_adds_its_price(task, start.hubs, bold.hubs, biggest.site)
  spend(task, edit bold, bids, budget, edit probe)
  if standing(task, bold) < standing(task, thrifty) { bold } else { thrifty }
}

fn standing(task: Task, layout: Layout) -> (Int, Int) {
  proved require layout.is_settled(task.network)

  (missed_demand(task, layout), cost(task, layout))
}

// A bid from each affordable site that would help. They're counted cheapest first, so once one site
// reaches everyone who's missed in its zone, no other site there could win.
fn first_bids(task: Task, layout: Layout, budget: Int, edit probe: Probe) -> List<Bid> {
  proved require layout.is_settled(task.network), probe.is_ready(task.demand.size)
  claim probe.is_ready(task.demand.size)
  claim every bid in result { is_priced(task, bid) and bid.price <= budget }

  var bids = List<Bid>(), missed = missed_by_zone(task, layout)
  for (price, site) in task.sites.map(site => (task.prices[site], site)).sorted() {
    if price > budget { break }
    zone = task.zone_of(site)
    if missed[zone] == 0 { continue }
    gain = gain_at(task, layout, site, edit probe)
    if gain > 0 { bids.push(Bid { site, price, gain }) }
    if gain == missed[zone] { missed[zone] = 0 }
  }

  bids
}

// Opens the best bidder that the money left can pay for, until none would help.
fn spend(task: Task, edit layout: Layout, bids: [Bid], budget: Int, edit probe: Probe) {
  proved require task.goal is :most_in_range(_, _), task.allows(layout)
  proved require task.cost_of(layout.hubs) <= budget, probe.is_ready(task.demand.size)
  proved require every bid in bids { is_priced(task, bid) }
  claim terminates
  claim task.allows(layout) and task.cost_of(layout.hubs) <= budget and has_none_idle(task, layout)
  claim probe.is_ready(task.demand.size)

  var queue = Heap.of(copy bids, is_better)
  var left = budget - cost(task, layout), missed = missed_by_zone(task, layout)
  while queue.pop(is_better) is some(bid) {
    invariant task.allows(layout) and probe.is_ready(task.demand.size)
    invariant 0 <= left <= budget - task.cost_of(layout.hubs)
    invariant every waiting in queue.items() { is_priced(task, waiting) }
    decreases queue.items().sum(waiting => waiting.gain)

    prove is_priced(task, bid)
    prove queue.items().sum(waiting => waiting.gain) >= 0
    zone = task.zone_of(bid.site)
    if bid.price > left or missed[zone] <= 0 { continue }
    gain = gain_at(task, layout, bid.site, edit probe)
    if gain >= bid.gain {
      spec before = layout.hubs
      layout.open(task.network, bid.site)
      proof opening_adds_its_price(task, before, layout.hubs, bid.site)
      left -= bid.price
      missed[zone] -= gain
    } else if gain > 0 {
      queue.push(Bid { ..bid, gain }, is_better)
    }
  }

  _ = close_idle(task, edit layout)
}

// The missed demand that's in range of a site.
fn gain_at(task: Task, layout: Layout, site: Int, edit probe: Probe) -> Int {
  proved require layout.is_settled(task.network), task.sites.has(site)
  proved require probe.is_ready(task.demand.size)
  claim probe.is_ready(task.demand.size)

  probe.visit_users(task.network, layout, site, task.goal.range())
  missed_among(task, layout, probe.visits)
}

spec fn is_priced(task: Task, bid: Bid) -> Bool {
  task.sites.has(bid.site) and bid.price == task.price_at(bid.site) and bid.gain > 0
}
