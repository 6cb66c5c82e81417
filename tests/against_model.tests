// Checks whole placements against the plain model, on many small networks.

import hubs { Edge, Goal, Loss, Placement, Problem, Swap, Trip, place }
import ./plain { Model }
import ./samples { even_road, lane, tangle, with_prices }

fn any_goal() -> Goal {
  each(
    :shortest_worst(each(0, 1, 2, 4)),
    :shortest_total(each(0, 1, 2, 4)),
    :cover_within(each(0, 2, 5, 15)),
    :most_in_range(budget: each(0, 2, 5, 12), range: each(0, 2, 15)),
  )
}

test "placements on tangled networks keep every rule" {
  goal = any_goal()
  for seed in 0..150 { expect_rules(tangle(seed), goal) }
}

test "placements with prices keep every rule" {
  goal = any_goal()
  for seed in 0..150 { expect_rules(with_prices(tangle(seed), seed), goal) }
}

// A tangle is so small that its first layout is usually the last, and these take more swaps.
test "prices and budgets keep every rule along a lane" {
  goal: Goal =
    each(:cover_within(each(6, 12)), :most_in_range(budget: each(4, 15), range: each(6, 12)))
  for seed in 0..20 {
    expect_rules(with_prices(lane(seed, 30, gaps: 5), seed), goal)
  }
}

// Some of these have a swap that opens a site and makes another hub spare, which is rare elsewhere.
test "covering keeps every rule along a short road with prices" {
  range = each(1, 2)
  for seed in 0..1000 {
    expect_rules(with_prices(even_road(9), seed), :cover_within(range))
  }
}

test "the shortest worst and total ignore prices when choosing" {
  goal: Goal = each(:shortest_worst(3), :shortest_total(3))
  for seed in 0..150 {
    plain = place(tangle(seed), goal) catch :too_few_hubs(_) { continue }
    expect Placement { ..place(with_prices(tangle(seed), seed), goal), cost: plain.cost } == plain
  }
}

fn expect_rules(problem: Problem, goal: Goal) {
  model = Model(problem)
  placement = place(problem, goal) catch refusal {
    expect refusal is :too_few_hubs(needed) and is_just_enough(model, goal, needed)
    expect place(problem, goal, max_swaps: 0) fails again and again == refusal
    return
  }

  expect_sound(model, goal, placement)
  expect_no_swap_left(model, goal, placement.hubs.map(hub => hub.node), placement)
  expect_each_limit(model, goal, placement)
}

// Tries every limit that could matter, beside the placement that has none.
fn expect_each_limit(model: Model, goal: Goal, full: Placement) {
  for limit in 0..full.swaps.size {
    rough = place(model.problem, goal, max_swaps: limit)
    expect_sound(model, goal, rough)
    expect rough.swaps == cut_short(full.swaps, limit)
    expect rough.objective >= full.objective
  }

  for limit in [full.swaps.size, full.swaps.size + 1] {
    expect place(model.problem, goal, max_swaps: limit) == full
  }
}

// The first swaps. The last of them takes in any that come next and only drop a hub.
fn cut_short(swaps: [Swap], limit: Int) -> List<Swap> {
  var kept = copy swaps[..limit]
  for swap in swaps[limit..] {
    if limit == 0 or swap.opened is not none { break }
    kept[limit - 1].closed += swap.closed
    kept[limit - 1].after = swap.after
  }

  kept
}

// The rules that hold however early the search stops.
fn expect_sound(model: Model, goal: Goal, placement: Placement) {
  hubs = placement.hubs.map(hub => hub.node)
  expect model.serves_all(goal, hubs) and model.affords(goal, hubs)
  expect_allowed_hubs(model, goal, placement)
  expect_nearest_trips(model, goal, hubs, placement)
  expect_true_figures(model, goal, hubs, placement)
  expect_true_losses(model, goal, hubs, placement)
  expect_improving_swaps(model, goal, hubs, placement)
  expect_no_spare_hub(model, goal, hubs, placement)
  if goal is :most_in_range(_, _) { expect_no_better_single_site(model, goal, placement) }
}

// Whether the goal's count is too few to serve everyone, and `needed` is the least that can.
fn is_just_enough(model: Model, goal: Goal, needed: Int) -> Bool {
  (:shortest_worst(count) | :shortest_total(count)) = goal else return false
  count < needed
    and model.layouts(needed).any(hubs => model.serves_all(goal, hubs))
    and not model.layouts(needed - 1).any(hubs => model.serves_all(goal, hubs))
}

fn expect_allowed_hubs(model: Model, goal: Goal, placement: Placement) {
  existing = model.problem.existing
  new_sites = placement.new_sites()
  hubs = model.nodes().filter(node => existing.has(node) or new_sites.has(node))
  expect placement.hubs.map(hub => hub.node) == hubs
  expect new_sites.all(site => model.permitted().has(site) and not existing.has(site))

  (:shortest_worst(count) | :shortest_total(count)) = goal else return
  expect new_sites.size <= count
  if new_sites.size < count {
    expect model.total(goal, hubs) == model.total(goal, existing + model.permitted())
  }
}

fn expect_nearest_trips(model: Model, goal: Goal, hubs: [Int], placement: Placement) {
  trips = model.nodes().map(node => {
    model.usable(goal, hubs, node).map(((distance, hub)) => Trip { hub, distance })
  })

  expect placement.trips == trips.map(choices => choices.get(0))
  expect placement.backups == trips.map(choices => choices.get(1))
  expect placement.unserved() == model.nodes().filter(node => trips[node].is_empty())
  for hub in placement.hubs {
    expect hub.users == model.nodes().filter(node => trips[node].first()?.hub == hub.node)
    expect hub.demand == hub.users.sum(user => model.problem.demand[user])
  }
}

fn expect_true_figures(model: Model, goal: Goal, hubs: [Int], placement: Placement) {
  expect placement.objective == model.objective(goal, hubs)
  expect placement.missed == model.missed(goal, hubs)
  expect placement.cost == model.cost(hubs)
  expect placement.total_trip == model.total(goal, hubs)

  longest = model.worst(goal, hubs)
  worst = model.nodes().find_where(node => {
    model.problem.demand[node] > 0 and placement.trips[node]?.distance == longest
  })

  expect placement.worst?.node == worst
  expect (placement.worst?.distance else 0) == longest
}

// Takes each hub away, and measures everything again.
fn expect_true_losses(model: Model, goal: Goal, hubs: [Int], placement: Placement) {
  for hub in placement.hubs {
    rest = hubs.filter(other => other != hub.node)
    stranded = model.nodes().filter(node => {
      model.usable(goal, rest, node).is_empty() and not model.usable(goal, hubs, node).is_empty()
    })

    // The total also falls, by the trips that the stranded no longer make.
    given_up = stranded.sum(node => model.problem.demand[node] * model.distance(goal, hubs, node))
    extra_trip = model.total(goal, rest) + given_up - model.total(goal, hubs)
    extra_missed = model.missed_demand(goal, rest) - model.missed_demand(goal, hubs)
    worst_trip = model.worst(goal, rest)
    expect hub.loss == Loss { stranded, extra_trip, worst_trip, extra_missed }
  }
}

// Undoes the swaps one at a time, and measures each layout on the way.
fn expect_improving_swaps(model: Model, goal: Goal, last_hubs: [Int], placement: Placement) {
  var hubs = copy last_hubs
  for swap in reverse placement.swaps {
    expect swap.after == model.objective(goal, hubs) and swap.after < swap.before
    expect swap.closed.all(hub => not model.problem.existing.has(hub))

    hubs = hubs.filter(hub => swap.opened != hub) + swap.closed
    expect swap.before == model.objective(goal, hubs)
    expect model.serves_all(goal, hubs) and model.affords(goal, hubs)
  }
}

fn expect_no_swap_left(model: Model, goal: Goal, hubs: [Int], placement: Placement) {
  // Covering may close two hubs at once. Since the site may be open already, this tries closing a
  // hub and opening nothing too.
  for first in placement.new_sites() {
    seconds: List<Int> = if goal is :cover_within(_) { placement.new_sites() } else { [first] }
    for second in seconds {
      for site in model.permitted() {
        swapped = hubs.filter(hub => hub != first and hub != second and hub != site) + [site]
        is_better = model.objective(goal, swapped) < placement.objective
        expect not (is_better and model.serves_all(goal, swapped) and model.affords(goal, swapped))
      }
    }
  }

  if goal is not :most_in_range(_, _) { return }
  for site in model.permitted().filter(site => not hubs.has(site)) {
    is_better = model.objective(goal, hubs + [site]) < placement.objective
    expect not (is_better and model.affords(goal, hubs + [site]))
  }
}

fn expect_no_spare_hub(model: Model, goal: Goal, hubs: [Int], placement: Placement) {
  for site in placement.new_sites() {
    rest = hubs.filter(hub => hub != site)
    if goal is :cover_within(_) { expect not model.serves_all(goal, rest) }
    if goal is :most_in_range(_, _) { expect model.missed_demand(goal, rest) > placement.objective }
  }
}

fn expect_no_better_single_site(model: Model, goal: Goal, placement: Placement) {
  for hubs in model.layouts(1) {
    if model.affords(goal, hubs) {
      expect placement.objective <= model.missed_demand(goal, hubs)
    }
  }
}

test "the worst trip is at most three times the best that's possible" {
  count = each(1, 2, 3)
  goal: Goal = :shortest_worst(count)
  max_swaps: Int? = each(none, 0)
  for seed in 0..100 {
    model = Model(tangle(seed))
    placement = place(model.problem, goal, max_swaps) catch :too_few_hubs(_) { continue }
    for hubs in model.layouts(count) {
      if model.serves_all(goal, hubs) { expect placement.objective <= 3 * model.worst(goal, hubs) }
    }
  }
}

// Scales a problem up until its totals are nearly the largest that are accepted.
fn enlarged(problem: Problem) -> Problem {
  length_scale = 1_000_000_000 / max(problem.edges.sum(edge => edge.length), 1)
  demand_scale = 1_000_000_000 / max(problem.demand.sum(), 1)
  Problem {
    ..problem,
    edges: problem.edges.map(edge => Edge { ..edge, length: edge.length * length_scale }),
    demand: problem.demand.map(amount => amount * demand_scale),
    prices: problem.prices.map(prices => {
      prices.map(price => price * (1_000_000_000_000_000_000 / max(prices.sum(), 1)))
    }),
  }
}

test "nothing overflows with the largest numbers that are accepted" {
  goal: Goal = each(
    :shortest_worst(2),
    :shortest_total(2),
    :cover_within(each(1 << 26, Int.max_value())),
    :most_in_range(budget: each(1 << 57, Int.max_value()), range: each(1 << 26, Int.max_value())),
  )

  for seed in 0..100 {
    expect_rules(enlarged(tangle(seed)), goal)
    expect_rules(enlarged(with_prices(tangle(seed), seed)), goal)
  }
}

type Node = Int where 0 <= it < 6
type Small = Int where 0 <= it <= 9

test "placements on generated networks keep every rule" (
  demand: [Small; 6],
  roads: List<(Node, Node, Small)>,
  sites: List<Node>,
  existing: List<Node>,
  prices: [Small; 6]?,
  amount: Small,
  budget: Small,
) {
  problem = Problem {
    demand: demand.map(it => Int(it)),
    edges: roads.map(((from, to, length)) => Edge { from, to, length }),
    sites: :only(sites.map(site => Int(site))),
    existing: existing.first_items(2).map(hub => Int(hub)),
    prices: prices.map(given => given.map(price => Int(price))),
  }

  goals: List<Goal> = [
    :shortest_worst(amount),
    :shortest_total(amount),
    :cover_within(amount),
    :most_in_range(budget, amount),
  ]
  for goal in goals { expect_rules(problem, goal) }
}
