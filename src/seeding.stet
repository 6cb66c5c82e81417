// Chooses a first layout that serves everyone who has to be served.

part proofs/seeding

import ./auction { Auction, Bid }
import ./layout { Layout, choices_are_nearest, connected_is_served }
import ./needs { spares_can_wait }
import ./probe { Probe }
import ./problem { Refusal }
import ./routes { is_connected, route_connects, same_piece, way_back }
import ./skipping/tallies { waiting_by_zone }
import ./spares { close_spares }
import ./task { Task }

// Opens the site that's nearest to whoever is worst off, up to `count` times. It stops early if no
// site would shorten anyone's trip.
pub fn farthest_first(task: Task, count: Int) -> Layout fails Refusal {
  proved require task.goal is not :cover_within(_)
  claim if succeeds { task.allows(result) and task.serves_all(result) }
  claim if succeeds { result.hubs.size <= task.existing.size + count }
  claim succeeds or (fails :too_few_hubs(needed) and needed > count and takes(task, needed))

  var layout = one_in_each_piece(task)
  needed = task.new_hub_count(layout)
  if needed > count { fail :too_few_hubs(needed) }

  for _ in needed..count {
    site = site_for_farthest(task, layout) else break
    layout.open(task.network, site)
  }

  layout
}

// A node with no hub is farthest of all, so this opens the best site for each one that it comes to.
fn one_in_each_piece(task: Task) -> Layout {
  proved require task.goal is not :cover_within(_)
  claim task.allows(result) and task.serves_all(result) and are_apart(task, result.hubs)

  var layout = Layout(task.network, task.existing.keys())
  for node, best in task.ideal {
    invariant task.allows(layout) and are_apart(task, layout.hubs)
    invariant task.serves_first(layout, node)

    proof choices_are_nearest(layout, task.network)
    if best is some(ideal) and task.trip(layout, node) is none {
      spec before = layout
      layout.open(task.network, ideal.hub)
      proof first_in_its_piece(task, before, layout, ideal.hub)
      proof choices_are_nearest(layout, task.network)
    }
  }

  layout
}

// The best site for the farthest node whose trip could be shorter.
fn site_for_farthest(task: Task, layout: Layout) -> Int? {
  proved require task.allows(layout), task.serves_all(layout)
  claim if result is some(site) { task.sites.has(site) and not layout.hubs.has(site) }

  proof choices_are_nearest(layout, task.network)
  var site: Int? = none, farthest = 0
  for node, best in task.ideal {
    invariant if site is some(found) { task.sites.has(found) and not layout.hubs.has(found) }

    ideal = best else continue
    trip = task.trip(layout, node) else panic("the layout serves everyone")
    if trip.distance > ideal.distance and trip.distance > farthest {
      site = ideal.hub
      farthest = trip.distance
    }
  }

  site
}

// Opens the site that reaches the most waiting nodes for its price, until none is waiting.
pub fn greedy_cover(task: Task) -> Layout {
  claim task.allows(result) and task.serves_all(result) and spares_can_wait(task, result)

  var layout = Layout(task.network, task.existing.keys()), probe = Probe(task.demand.size)
  var auction = cover_auction(task, layout)
  while not task.is_met_by(layout) {
    invariant task.allows(layout) and probe.is_ready(task.demand.size) and auction.is_for(task)
    invariant every site in task.sites { layout.hubs.has(site) or auction.has_bidder(site) }
    decreases auction.bid_count()

    proof all_sites_serve_all(task, layout)
    winner = auction.award(task, layout, Int.max_value(), edit probe)
      else panic("a waiting node has a site in range")
    layout.open(task.network, winner.site)
  }

  _ = close_spares(task, edit layout, :mid_search)
  layout
}

// Each site starts by bidding all that's waiting in its zone, which takes no search.
fn cover_auction(task: Task, layout: Layout) -> Auction {
  proved require layout.choices.size == task.demand.size
  claim result.is_for(task) and every site in task.sites { result.has_bidder(site) }

  waiting = waiting_by_zone(task, layout)
  bids = task.sites.map(site => {
    Bid { site, price: task.prices[site], gain: waiting[task.zone_of(site)] }
  })

  Auction(task, bids, waiting)
}

// The site is the best one for some node that has no hub in reach.
spec fn is_awaited(task: Task, layout: Layout, site: Int) -> Bool {
  any node, best in task.ideal {
    best?.hub == site
      and node < layout.choices.size
      and task.allowed(layout.choices[node].nearest) is none
  }
}

// Everyone can be served with this many new hubs, and each of those has a piece to itself.
pub spec fn takes(task: Task, needed: Int) -> Bool {
  any layout: Layout { is_sparse(task, layout, needed) }
}

pub spec fn is_sparse(task: Task, layout: Layout, needed: Int) -> Bool {
  task.allows(layout)
    and task.serves_all(layout)
    and are_apart(task, layout.hubs)
    and layout.hubs.size == task.existing.size + needed
}

// Each new hub is connected to a node that has to be served, and to no other hub.
pub spec fn are_apart(task: Task, hubs: Set<Int>) -> Bool {
  every hub in hubs {
    if not task.existing.has(hub) {
      has_customer(task, hub) and every other in hubs {
        other == hub or not is_connected(task.network.edges, other, hub)
      }
    }
  }
}

pub spec fn has_customer(task: Task, hub: Int) -> Bool {
  any node, best in task.ideal {
    best is not none and is_connected(task.network.edges, hub, node)
  }
}
