// Chooses a first layout that a budget can pay for.

import ./auction { Auction, Bid, are_bids, gain_at, is_bid }
import ./layout { Layout }
import ./measures { cost, missed_demand }
import ./needs { spares_can_wait }
import ./probe { Probe }
import ./skipping/tallies { missed_by_zone }
import ./spares { close_spares }
import ./task { Task, opening_adds_its_price }

// Buys the most missed demand for the price, again and again. Cheap sites can use up the money for
// a dear one that's worth more than all of them, so it also tries starting with the biggest gain.
pub fn greedy_spend(task: Task, budget: Int) -> Layout {
  proved require task.goal is :most_in_range(given, _) and given == budget and budget >= 0
  claim task.allows(result)
    and task.cost_of(result.hubs) <= budget
    and spares_can_wait(task, result)

  start = Layout(task.network, task.existing.keys())
  prove task.cost_of(start.hubs) == 0
  var probe = Probe(task.demand.size)
  bids = first_bids(task, start, budget, edit probe)
  biggest = bids.max_by(bid => (bid.gain, -bid.price)) else return start

  var thrifty = copy start, bold = copy start
  spend(task, edit thrifty, bids, budget, edit probe)
  bold.open(task.network, biggest.site)
  proof opening_adds_its_price(task, start.hubs, bold.hubs, biggest.site)
  spend(task, edit bold, bids, budget, edit probe)
  if standing(task, bold) < standing(task, thrifty) { bold } else { thrifty }
}

fn standing(task: Task, layout: Layout) -> (Int, Int) {
  proved require layout.is_settled(task.network)

  (missed_demand(task, layout), cost(task, layout))
}

// A bid from each affordable site that would help. They're counted cheapest first, so once one site
// reaches everyone who's missed in its zone, no other site there could win.
fn first_bids(task: Task, layout: Layout, budget: Int, edit probe: Probe) -> List<Bid> {
  proved require layout.is_settled(task.network), probe.is_ready(task.demand.size)
  claim probe.is_ready(task.demand.size)
  claim every bid in result { is_bid(task, bid) and bid.gain > 0 and bid.price <= budget }

  missed = missed_by_zone(task, layout)
  var bids = List<Bid>(), is_done = missed.map(amount => amount == 0)
  for (price, site) in task.sites.map(site => (task.prices[site], site)).sorted() {
    if price > budget { break }
    zone = task.zone_of(site)
    if is_done[zone] { continue }
    gain = gain_at(task, layout, site, edit probe)
    if gain > 0 { bids.push(Bid { site, price, gain }) }
    is_done[zone] = gain == missed[zone]
  }

  bids
}

// Opens the best bidder that the money left can pay for, until none would help.
fn spend(task: Task, edit layout: Layout, bids: [Bid], budget: Int, edit probe: Probe) {
  proved require task.goal is :most_in_range(_, _), task.allows(layout)
  proved require task.cost_of(layout.hubs) <= budget, probe.is_ready(task.demand.size)
  proved require are_bids(task, bids)
  claim terminates
  claim task.allows(layout)
    and task.cost_of(layout.hubs) <= budget
    and spares_can_wait(task, layout)
  claim probe.is_ready(task.demand.size)

  var auction = Auction(task, copy bids, missed_by_zone(task, layout))
  var left = budget - cost(task, layout)
  while auction.award(task, layout, left, edit probe) is some(winner) and winner.gain > 0 {
    invariant 0 <= left <= budget - task.cost_of(layout.hubs)
    decreases auction.bid_count()

    spec before = layout.hubs
    layout.open(task.network, winner.site)
    proof opening_adds_its_price(task, before, layout.hubs, winner.site)
    left -= winner.price
  }

  _ = close_spares(task, edit layout, :mid_search)
}
