// Checks a whole placement on a network that's too large for the model in tests/plain.tests. It
// shares no code with the package, and measures every layout from scratch.

import hubs { Goal, Loss, Placement, Problem, Trip, Worst }

pub data Mismatch { what: Text }

fn confirm(is_right: Bool, what: Str) {
  if not is_right { fail Mismatch { what } }
}

pub type Audit {
  problem: Problem,
  goal: Goal,
  // The nodes that count for the goal, and that some site or existing hub could serve.
  servable: List<Int>,
}

pub fn Audit.new(problem: Problem, goal: Goal) -> Audit {
  var audit = Audit { problem, goal, servable: [] }
  if goal is :most_in_range(_, _) { return audit }
  best = audit.distances(audit.permitted() + problem.existing)
  audit.servable = audit.nodes().filter(node => {
    best[node] is not none and (goal is :cover_within(_) or problem.demand[node] > 0)
  })

  audit
}

// Checks every field of the placement.
pub fn Audit.check(self, placement: Placement) {
  hubs = placement.hubs.map(hub => hub.node)
  @check_layout(hubs, placement.objective)
  confirm(hubs == @nodes().filter(node => hubs.has(node)), "the order of the hubs")
  confirm(placement.new_sites() == @new_hubs(hubs), "the new sites")
  @check_trips(hubs, placement)
  @check_figures(hubs, placement)
  @check_losses(hubs, placement)
  @check_swaps(hubs, placement)
}

fn Audit.check_layout(self, hubs: [Int], objective: Int) {
  distances = @distances(hubs)
  added = @new_hubs(hubs)
  permitted = @permitted()
  confirm(@problem.existing.all(hub => hubs.has(hub)), "the existing hubs")
  confirm(added.all(hub => permitted.has(hub)), "the sites of the new hubs")
  confirm(@servable.all(node => distances[node] is not none), "who is served")
  match @goal {
    :shortest_worst(count) | :shortest_total(count) => {
      confirm(added.size <= count, "the number of hubs")
      confirm(objective == @score(distances), "the objective")
    }
    :cover_within(_) => confirm(objective == @price_of(hubs), "the objective")
    :most_in_range(budget, _) => {
      confirm(@price_of(hubs) <= budget, "the budget")
      confirm(objective == @missed_demand(distances), "the objective")
    }
  }
}

fn Audit.check_trips(self, hubs: [Int], placement: Placement) {
  rows = hubs.map(hub => @distances([hub]))
  ranked = @nodes().map(node => {
    var trips = List<Trip>()
    for at, hub in hubs {
      if rows[at][node] is some(distance) { trips.push(Trip { hub, distance }) }
    }

    trips.sorted_by(trip => (trip.distance, trip.hub))
  })

  confirm(placement.trips == ranked.map(trips => trips.get(0)), "the trips")
  confirm(placement.backups == ranked.map(trips => trips.get(1)), "the backups")
  confirm(placement.unserved() == @nodes().filter(node => ranked[node].is_empty()), "the unserved")
  for hub in placement.hubs {
    users = @nodes().filter(node => ranked[node].first()?.hub == hub.node)
    confirm(hub.users == users, "the users of hub {hub.node}")
    confirm(hub.demand == users.sum(user => @problem.demand[user]), "the demand at hub {hub.node}")
  }
}

fn Audit.check_figures(self, hubs: [Int], placement: Placement) {
  distances = @distances(hubs)
  distance = @longest(distances)
  worst = @nodes().find_where(node => @problem.demand[node] > 0 and distances[node] == distance)
  confirm(placement.worst == worst.map(node => Worst { node, distance }), "the worst-served node")
  confirm(placement.total_trip == @total(distances), "the total trip")
  confirm(placement.missed == @missed(distances), "the missed nodes")
  confirm(placement.cost == @price_of(hubs), "the cost")
}

// Takes each hub away, and measures everything again.
fn Audit.check_losses(self, hubs: [Int], placement: Placement) {
  before = @distances(hubs)
  for hub in placement.hubs {
    after = @distances(hubs.filter(other => other != hub.node))
    extra_missed = @missed_demand(after) - @missed_demand(before)
    var loss = Loss { stranded: [], extra_trip: 0, worst_trip: @longest(after), extra_missed }
    for node, demand in @problem.demand {
      usual = before[node] else continue
      if after[node] is some(longer) {
        loss.extra_trip += demand * (longer - usual)
      } else {
        loss.stranded.push(node)
      }
    }

    confirm(hub.loss == loss, "the cost of losing hub {hub.node}")
    if @goal is :most_in_range(_, _) and not @problem.existing.has(hub.node) {
      confirm(extra_missed > 0, "the need for hub {hub.node}")
    }

    if @goal is :cover_within(_) and not @problem.existing.has(hub.node) {
      confirm(not loss.stranded.is_empty(), "the need for hub {hub.node}")
    }
  }
}

// Undoes the swaps one at a time, and checks each layout on the way.
fn Audit.check_swaps(self, last_hubs: [Int], placement: Placement) {
  var hubs = copy last_hubs, objective = placement.objective
  for swap in reverse placement.swaps {
    confirm(swap.after == objective and swap.after < swap.before, "the figures of a swap")
    if swap.opened is some(site) { confirm(hubs.has(site), "the hub that a swap opened") }
    confirm(not swap.closed.any(hub => hubs.has(hub)), "the hubs that a swap closed")

    hubs = hubs.filter(hub => swap.opened != hub) + swap.closed
    objective = swap.before
    @check_layout(hubs, objective)
  }
}

// Tries every swap, so it only suits a problem with a few hundred sites.
pub fn Audit.check_no_swap_is_left(self, placement: Placement) {
  hubs = placement.hubs.map(hub => hub.node)
  added = @new_hubs(hubs)
  sites = @permitted().map(node => Site { price: @price_of([node]), distances: @distances([node]) })
  for at, first in added {
    if @goal is :cover_within(_) {
      confirm(not @left_out(@without(hubs, [first])).is_empty(), "the need for hub {first}")
      @check_no_site_replaces(hubs, [first], sites)
      for second in added[at + 1..] { @check_no_site_replaces(hubs, [first, second], sites) }
    } else {
      @check_no_site_helps(hubs.filter(hub => hub != first), sites, placement.objective)
    }
  }

  if @goal is :most_in_range(_, _) {
    @check_no_site_helps(hubs, sites, placement.objective)
    @check_no_site_helps(@problem.existing, sites, placement.objective)
  }
}

data Site { price: Int, distances: List<Int?> }

fn Audit.check_no_site_replaces(self, hubs: [Int], closed: [Int], sites: [Site]) {
  left = @left_out(@without(hubs, closed))
  saving = @price_of(closed)
  is_spare =
    sites.any(site => site.price < saving and left.all(node => site.distances[node] is not none))
  confirm(not is_spare, "the need for the hubs {closed}")
}

// No site that may join these hubs would beat the objective.
fn Audit.check_no_site_helps(self, hubs: [Int], sites: [Site], objective: Int) {
  rest = @distances(hubs)
  for site in sites {
    if @goal is :most_in_range(budget, _) and @price_of(hubs) + site.price > budget { continue }
    swapped = List.filled_by(rest.size, node => shorter(rest[node], site.distances[node]))
    is_better = @score(swapped) < objective and @left_out(swapped).is_empty()
    confirm(not is_better, "the sites of the hubs {hubs}")
  }
}

// Each node's distance to the nearest of these hubs that's in range, by the Bellman-Ford algorithm.
fn Audit.distances(self, hubs: [Int]) -> List<Int?> {
  range = if @goal is :cover_within(limit) { limit } else { Int.max_value() }
  var distances = List<Int?>.filled(@problem.demand.size, none), is_changing = true
  for hub in hubs { distances[hub] = 0 }
  while is_changing {
    is_changing = false
    for edge in @problem.edges {
      if relax(edit distances, edge.from, edge.to, edge.length, range) { is_changing = true }
    }

    for edge in reverse @problem.edges {
      if relax(edit distances, edge.to, edge.from, edge.length, range) { is_changing = true }
    }
  }

  distances
}

// Says whether going by way of `from` was shorter.
fn relax(edit distances: [Int?], from: Int, to: Int, length: Int, range: Int) -> Bool {
  distance = (distances[from] else return false) + length
  if distance > range or (distances[to] is some(known) and known <= distance) { return false }
  distances[to] = distance
  true
}

fn shorter(a: Int?, b: Int?) -> Int? {
  if a is some(first) and b is some(second) { min(first, second) } else { a else b }
}

fn Audit.without(self, hubs: [Int], lost: [Int]) -> List<Int?> {
  @distances(hubs.filter(hub => not lost.has(hub)))
}

fn Audit.left_out(self, distances: [Int?]) -> List<Int> {
  @servable.filter(node => distances[node] is none)
}

fn Audit.score(self, distances: [Int?]) -> Int {
  if @goal is :most_in_range(_, _) { return @missed_demand(distances) }
  if @goal is :shortest_worst(_) { @longest(distances) } else { @total(distances) }
}

fn Audit.missed(self, distances: [Int?]) -> List<Int> {
  range = if @goal is :most_in_range(_, target) { target } else { Int.max_value() }
  @nodes().filter(node => {
    @problem.demand[node] > 0 and not (distances[node] is some(distance) and distance <= range)
  })
}

fn Audit.missed_demand(self, distances: [Int?]) -> Int {
  @missed(distances).sum(node => @problem.demand[node])
}

fn Audit.price_of(self, hubs: [Int]) -> Int {
  added = @new_hubs(hubs)
  if @problem.prices is some(prices) { added.sum(hub => prices[hub]) } else { added.size }
}

fn Audit.total(self, distances: [Int?]) -> Int {
  var total = 0
  for node, demand in @problem.demand { total += demand * (distances[node] else 0) }
  total
}

fn Audit.longest(self, distances: [Int?]) -> Int {
  var longest = 0
  for node, demand in @problem.demand {
    if demand > 0 { longest = max(longest, distances[node] else 0) }
  }

  longest
}

fn Audit.nodes(self) -> List<Int> { List.filled_by(@problem.demand.size, node => node) }

fn Audit.permitted(self) -> List<Int> {
  if @problem.sites is :only(sites) { sites } else { @nodes() }
}

fn Audit.new_hubs(self, hubs: [Int]) -> List<Int> {
  hubs.filter(hub => not @problem.existing.has(hub))
}
