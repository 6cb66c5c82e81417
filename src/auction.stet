// Picks one site after another for a greedy first layout, when covering or on a budget. The winner
// is always the site that gains the most for its price.
//
// Counting a site's gain takes a search, so a bid is only counted again when it comes to the top.

import ./layout { Layout }
import ./measures { missed_among }
import ./probe { Probe }
import ./skipping/tallies { is_tally }
import ./task { Task }

// A site's gain is how many waiting nodes it reaches, or on a budget, how much missed demand. That
// only falls as hubs open, so one that was counted earlier is still an upper bound.
pub data Bid { site: Int, price: Int, gain: Int }

// Goes by the gain for the price, then by the gain, and then to the lower site.
fn is_better(a: Bid, b: Bid) -> Bool {
  lead = i128(a.gain) * b.price - i128(b.gain) * a.price
  if lead != 0 { return lead > 0 }
  a.gain > b.gain or (a.gain == b.gain and a.site < b.site)
}

pub type Auction {
  bids: Heap<Bid>,
  // For each zone, all that's left to gain there.
  unmet: List<Int>,
}

pub fn Auction.new(_task: Task, take bids: List<Bid>, take unmet: List<Int>) -> Auction {
  proved require are_bids(_task, bids), is_tally(_task, unmet)
  claim result.is_for(_task) and every bid in old bids { result.has_bidder(bid.site) }

  Auction { bids: Heap.of(bids, is_better), unmet }
}

// Returns the best bid that the money can pay for, and its site has to open before the next award.
//
// A site that would gain nothing still bids, and comes last. So covering can't run out of bids,
// and the proof of that doesn't rest on any count being right.
pub fn Auction.award(edit self, task: Task, layout: Layout, money: Int, edit probe: Probe) -> Bid? {
  proved require @is_for(task), can_search(task, layout, probe)
  claim @is_for(task) and probe.is_ready(task.demand.size)
  claim if result is some(winner) {
    is_bid(task, winner) and winner.price <= money and @bid_count() < (old self).bid_count()
  }

  claim every site: Int {
    if (old self).has_bidder(site) and task.price_at(site) <= money {
      result is some(winner) and (winner.site == site or @has_bidder(site))
    }
  }

  winner = try take_best(task, layout, edit @bids, @unmet, money, edit probe)
  @unmet[task.zone_of(winner.site)] -= winner.gain
  winner
}

// Counts the best bid again until one turns out to be current, and removes that one. The money
// never rises, so it also removes those that it can't pay for.
fn take_best(
  task: Task,
  layout: Layout,
  edit bids: Heap<Bid>,
  unmet: [Int],
  money: Int,
  edit probe: Probe,
) -> Bid? {
  proved require are_bids(task, bids.items()),
    is_tally(task, unmet),
    can_search(task, layout, probe)
  claim never panics
  claim are_bids(task, bids.items()) and probe.is_ready(task.demand.size)
  claim if result is some(best) {
    is_bid(task, best)
      and best.price <= money
      and best.gain <= unmet[task.zone_of(best.site)]
      and bids.size < old bids.size
  }

  claim every site: Int {
    if has_site((old bids).items(), site) and task.price_at(site) <= money {
      result is some(best) and (best.site == site or has_site(bids.items(), site))
    }
  }

  while bids.pop(is_better) is some(bid) {
    invariant are_bids(task, bids.items()) and probe.is_ready(task.demand.size)
    invariant bids.size <= old bids.size
    invariant every site: Int {
      if has_site((old bids).items(), site) and task.price_at(site) <= money {
        has_site(bids.items(), site)
      }
    }

    decreases work_left(bids.items())

    if bid.price > money { continue }
    gain = recount(task, layout, unmet, bid, edit probe)
    if gain >= bid.gain { return bid }
    bids.push(Bid { ..bid, gain }, is_better)
  }

  none
}

// Returns the bid's own gain if it's current, and otherwise a closer bound.
fn recount(task: Task, layout: Layout, unmet: [Int], bid: Bid, edit probe: Probe) -> Int {
  proved require is_bid(task, bid), is_tally(task, unmet), can_search(task, layout, probe)
  claim probe.is_ready(task.demand.size) and result >= 0
  claim result < bid.gain or bid.gain <= unmet[task.zone_of(bid.site)]

  // No site can gain more than its zone has left, and that takes no search to see.
  most = unmet[task.zone_of(bid.site)]
  if most < bid.gain or most == 0 { most } else { gain_at(task, layout, bid.site, edit probe) }
}

// Anyone who would gain is nearer to the site than to any hub, so only its users are searched.
pub fn gain_at(task: Task, layout: Layout, site: Int, edit probe: Probe) -> Int {
  proved require task.sites.has(site), can_search(task, layout, probe)
  claim probe.is_ready(task.demand.size) and result >= 0

  probe.visit_users(task.network, layout, site, task.goal.range())
  if task.goal is :cover_within(_) {
    probe.visits.count(visit => task.is_waiting(layout, visit.node))
  } else {
    missed_among(task, layout, probe.visits)
  }
}

pub spec fn Auction.is_for(self, task: Task) -> Bool {
  are_bids(task, @bids.items()) and is_tally(task, @unmet)
}

pub spec fn Auction.has_bidder(self, site: Int) -> Bool { has_site(@bids.items(), site) }

pub spec fn Auction.bid_count(self) -> Int { @bids.size }

pub spec fn is_bid(task: Task, bid: Bid) -> Bool {
  task.sites.has(bid.site) and bid.price == task.price_at(bid.site) and bid.gain >= 0
}

pub spec fn are_bids(task: Task, bids: [Bid]) -> Bool {
  every bid in bids { is_bid(task, bid) }
}

pub spec fn can_search(task: Task, layout: Layout, probe: Probe) -> Bool {
  layout.choices.size == task.demand.size and probe.is_ready(task.demand.size)
}

spec fn has_site(bids: [Bid], site: Int) -> Bool {
  any bid in bids { bid.site == site }
}

// It falls whenever a bid is removed or lowered.
spec fn work_left(bids: [Bid]) -> Int {
  claim result >= 0

  bids.sum(bid => max(bid.gain, 0) + 1)
}
