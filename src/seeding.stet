// Chooses a first layout that serves everyone who has to be served.

part proofs/seeding

import ./layout { Layout, choices_are_nearest, connected_is_served }
import ./needs { close_idle, has_none_idle }
import ./probe { Probe }
import ./problem { Refusal }
import ./routes { is_connected, route_connects, same_piece, way_back }
import ./skipping/tallies { waiting_by_zone }
import ./task { Task }

// Opens the site that's nearest to whoever is worst off, up to `count` times. It stops early if no
// site would shorten anyone's trip.
pub fn farthest_first(task: Task, count: Int) -> Layout fails Refusal {
  proved require task.goal is not :cover_within(_)
  claim if succeeds { task.allows(result) and task.serves_all(result) }
  claim if succeeds { result.hubs.size <= task.existing.size + count }
  claim succeeds or (fails :too_few_hubs(needed) and needed > count and takes(task, needed))

  var layout = one_in_each_piece(task)
  needed = task.new_hub_count(layout)
  if needed > count { fail :too_few_hubs(needed) }

  for _ in needed..count {
    site = site_for_farthest(task, layout) else break
    layout.open(task.network, site)
  }

  layout
}

// A node with no hub is farthest of all, so this opens the best site for each one that it comes to.
fn one_in_each_piece(task: Task) -> Layout {
  proved require task.goal is not :cover_within(_)
  claim task.allows(result) and task.serves_all(result) and are_apart(task, result.hubs)

  var layout = Layout(task.network, task.existing.keys())
  for node, best in task.ideal {
    invariant task.allows(layout) and are_apart(task, layout.hubs)
    invariant task.serves_first(layout, node)

    proof choices_are_nearest(layout, task.network)
    if best is some(ideal) and task.trip(layout, node) is none {
      spec before = layout
      layout.open(task.network, ideal.hub)
      proof first_in_its_piece(task, before, layout, ideal.hub)
      proof choices_are_nearest(layout, task.network)
    }
  }

  layout
}

// The best site for the farthest node whose trip could be shorter.
fn site_for_farthest(task: Task, layout: Layout) -> Int? {
  proved require task.allows(layout), task.serves_all(layout)
  claim if result is some(site) { task.sites.has(site) and not layout.hubs.has(site) }

  proof choices_are_nearest(layout, task.network)
  var site: Int? = none, farthest = 0
  for node, best in task.ideal {
    invariant if site is some(found) { task.sites.has(found) and not layout.hubs.has(found) }

    ideal = best else continue
    trip = task.trip(layout, node) else panic("the layout serves everyone")
    if trip.distance > ideal.distance and trip.distance > farthest {
      site = ideal.hub
      farthest = trip.distance
    }
  }

  site
}

// A site's gain is how many waiting nodes it reaches, or on a budget, how much missed demand. That
// only falls as hubs open, so one that was counted earlier is still an upper bound.
pub data Bid { site: Int, price: Int, gain: Int }

// Goes by the gain for the price, then by the gain, and then to the lower site.
pub fn is_better(a: Bid, b: Bid) -> Bool {
  lead = i128(a.gain) * b.price - i128(b.gain) * a.price
  if lead != 0 { return lead > 0 }
  a.gain > b.gain or (a.gain == b.gain and a.site < b.site)
}

// Opens the site that reaches the most waiting nodes for its price, until none is waiting.
pub fn greedy_cover(task: Task) -> Layout {
  claim task.allows(result) and task.serves_all(result) and has_none_idle(task, result)

  var layout = Layout(task.network, task.existing.keys()), probe = Probe(task.demand.size)
  var waiting = waiting_by_zone(task, layout)
  hopes = task.sites.map(site => Bid {
    site,
    price: task.prices[site],
    gain: waiting[task.zone_of(site)],
  })

  var bids = Heap.of(hopes, is_better)
  proof choices_are_nearest(layout, task.network)
  while not task.is_met_by(layout) {
    invariant task.allows(layout) and probe.is_ready(task.demand.size)
    invariant are_bids(task, bids.items()) and have_bid(task, layout, bids.items(), none)
    invariant are_counts(task, waiting)
    decreases bids.size

    site = best_bidder(task, layout, edit bids, edit waiting, edit probe)
    layout.open(task.network, site)
    proof choices_are_nearest(layout, task.network)
  }

  _ = close_idle(task, edit layout)
  layout
}

// Counts the best bid again until one turns out to be current. It removes that one, and takes its
// gain from the nodes that are waiting in its zone.
fn best_bidder(
  task: Task,
  layout: Layout,
  edit bids: Heap<Bid>,
  edit waiting: [Int],
  edit probe: Probe,
) -> Int {
  proved require task.allows(layout), not task.serves_all(layout), probe.is_ready(task.demand.size)
  proved require are_bids(task, bids.items()), have_bid(task, layout, bids.items(), none)
  proved require are_counts(task, waiting)
  claim never panics
  claim task.sites.has(result) and probe.is_ready(task.demand.size) and bids.size < old bids.size
  claim are_counts(task, waiting)
  claim are_bids(task, bids.items()) and have_bid(task, layout, bids.items(), result)

  loop {
    invariant are_bids(task, bids.items()) and have_bid(task, layout, bids.items(), none)
    invariant are_counts(task, waiting)
    decreases bids.items().sum(bid => bid.gain)

    prove bids.size > 0
    bid = bids.pop(is_better) else panic("a waiting node has a site in range")
    prove task.sites.has(bid.site) and bid.gain >= 0

    // No site can gain more than its zone has waiting, and that takes no search to see.
    zone = task.zone_of(bid.site)
    if bid.gain > waiting[zone] {
      prove waiting[zone] >= 0 and are_bids(task, bids.items())
      bids.push(Bid { ..bid, gain: waiting[zone] }, is_better)
      prove are_bids(task, bids.items())
      continue
    }

    probe.visit_catchment(task.network, layout, bid.site, task.goal.cutoff())
    gain = probe.visits.count(visit => task.is_waiting(layout, visit.node))
    if gain >= bid.gain {
      waiting[zone] -= bid.gain
      return bid.site
    }

    if gain > 0 { bids.push(Bid { ..bid, gain }, is_better) }
  }
}

// The site is the best one for some node that has no hub in reach.
spec fn is_awaited(task: Task, layout: Layout, site: Int) -> Bool {
  any node, best in task.ideal {
    best?.hub == site
      and node < layout.choices.size
      and task.allowed(layout.choices[node].nearest) is none
  }
}

// Everyone can be served with this many new hubs, and each of those has a piece to itself.
pub spec fn takes(task: Task, needed: Int) -> Bool {
  any layout: Layout { is_sparse(task, layout, needed) }
}

pub spec fn is_sparse(task: Task, layout: Layout, needed: Int) -> Bool {
  task.allows(layout)
    and task.serves_all(layout)
    and are_apart(task, layout.hubs)
    and layout.hubs.size == task.existing.size + needed
}

// Each new hub is connected to a node that has to be served, and to no other hub.
pub spec fn are_apart(task: Task, hubs: Set<Int>) -> Bool {
  every hub in hubs {
    if not task.existing.has(hub) {
      has_customer(task, hub) and every other in hubs {
        other == hub or not is_connected(task.network.edges, other, hub)
      }
    }
  }
}

pub spec fn has_customer(task: Task, hub: Int) -> Bool {
  any node, best in task.ideal {
    best is not none and is_connected(task.network.edges, hub, node)
  }
}
