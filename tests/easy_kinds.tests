// Draws each kind of call that has little to work out, with uneven lengths, demand and prices, and
// nodes in any order. A search across one of these grids from each of its sites would take minutes,
// and go past the limit on a test's time.

import hubs { Edge, Goal, Placement, Problem, place }
import random
import ./samples { beside, grid, lane, lived_in, shuffled, strays, uneven }

const side = 200

// No two nodes of an uneven grid are this far apart.
const generous = 2 * side * 9

fn any_seed() -> Int { each(0..3) }

// A grid that has one to three hubs.
fn served_grid(seed: Int) -> Problem {
  var rng = random.new(u64(seed))
  Problem { ..grid(side), existing: List.filled_by(1 + seed % 3, _ => rng.below(side * side)) }
}

test "with no hub to open or move, the answer is the existing hubs" {
  goal: Goal = each(
    :shortest_worst(0),
    :shortest_total(0),
    :cover_within(generous),
    :most_in_range(budget: 0, range: side),
  )

  seed = any_seed()
  problem = shuffled(uneven(served_grid(seed), seed), seed)
  placement = place(problem, goal)
  expect placement.hubs.map(hub => hub.node) == problem.existing.sorted()
  expect placement.swaps.is_empty()
}

test "new hubs that stray nodes need give the rest of the network nothing to work out" {
  goal: Goal = each(:shortest_worst(2), :shortest_total(2))
  seed = any_seed()
  problem = shuffled(uneven(beside(served_grid(seed), strays([1, 1])), seed), seed)
  placement = place(problem, goal)
  expect placement.hubs.all(hub => hub.is_existing or hub.users == [hub.node])
  expect placement.unserved().is_empty() and placement.swaps.is_empty()
}

fn marked_up(problem: Problem, extra: Int) -> Problem {
  Problem { ..problem, prices: problem.prices.map(prices => prices.map(price => price + extra)) }
}

test "money that buys no more of the grid leaves nothing to work out" {
  seed = any_seed()
  var problem = marked_up(uneven(served_grid(seed), seed), 10)
  if edit problem.prices is some(prices) { prices[0] = 2 }

  placement = place(shuffled(problem, seed), :most_in_range(budget: 10, range: side))
  expect placement.cost <= 2 and placement.swaps.is_empty()
}

// A town of 30 by 30, somewhere in a grid that's otherwise empty. Hubs are permitted in the town,
// and up to `margin` blocks from it.
fn town_in_country(seed: Int, margin: Int) -> Problem {
  var rng = random.new(u64(seed))
  (top, left) = (rng.below(side - 30), rng.below(side - 30))
  blocks_away = List.filled_by(side * side, node => {
    (row, column) = (node / side - top, node % side - left)
    max(max(-row, row - 29), max(-column, column - 29))
  })

  sites = List.filled_by(side * side, node => node).filter(node => blocks_away[node] <= margin)
  Problem { ..lived_in(grid(side), node => blocks_away[node] <= 0), sites: :only(sites) }
}

test "empty country gives the plan that a trimmed map does" {
  goal: Goal = each(:shortest_worst(60), :shortest_total(60))
  seed = any_seed()
  whole = uneven(town_in_country(seed, margin: side), seed)
  trimmed = uneven(town_in_country(seed, margin: 10), seed)
  expect place(shuffled(whole, seed), goal) == place(shuffled(trimmed, seed), goal)
}

test "a piece where nobody lives gives the plan that's made without it" {
  goal: Goal = each(:shortest_worst(10), :shortest_total(10))
  seed = any_seed()
  problem = uneven(beside(lane(seed, 500, gaps: 0), lived_in(grid(side), _ => false)), seed)
  trimmed = Problem { ..problem, sites: :only(List.filled_by(500, node => node)) }
  expect place(shuffled(problem, seed), goal) == place(shuffled(trimmed, seed), goal)
}

// One grid, or two that have no edge between them, or one that's out of range.
fn any_land() -> Problem {
  var land = beside(grid(side), grid(each(0, side / 2)))
  if land.demand.size > side * side and each(false, true) {
    land.edges.push(Edge { from: 0, to: side * side, length: generous + 1 })
  }

  land
}

// Whether each new hub is the cheapest among its own users, and the lowest of those that tie.
fn has_cheapest_sites(problem: Problem, placement: Placement) -> Bool {
  prices = problem.prices else panic("the problem has prices")
  placement.hubs.all(hub => hub.users.min_by(user => prices[user]) == hub.node)
}

test "a range that any site meets is covered from the cheapest in each piece" {
  seed = any_seed()
  problem = shuffled(uneven(any_land(), seed), seed)
  placement = place(problem, :cover_within(generous))
  expect has_cheapest_sites(problem, placement)
  expect placement.hubs.size == 1 + Int(problem.demand.size > side * side)
  expect placement.unserved().is_empty() and placement.swaps.is_empty()
}

// A grid beside what no site of its own can reach: stray nodes, which may outweigh all of it or not
// be permitted, or another grid, which may be empty.
fn any_split_land() -> Problem {
  match each(0..5) {
    0 => beside(grid(side), strays([1, 1, 1]))
    1 => beside(grid(side), strays([1, 1_000_000]))
    2 => Problem {
      ..beside(grid(side), strays([1_000_000])),
      sites: :only(List.filled_by(side * side, node => node)),
    }
    3 => beside(grid(side), grid(side))
    else => beside(lived_in(grid(side), _ => false), grid(side))
  }
}

test "with a range that any site meets, a budget only has each piece's cheapest site to weigh" {
  seed = any_seed()
  problem = marked_up(shuffled(uneven(any_split_land(), seed), seed), 100)
  cover = place(problem, :cover_within(generous))
  expect has_cheapest_sites(problem, cover)

  // The first of these pays for any one hub, and never for two.
  trimmed = Problem { ..problem, sites: :only(cover.new_sites()) }
  for budget in [200, 350, 1000] {
    goal: Goal = :most_in_range(budget, generous)
    expect place(problem, goal) == place(trimmed, goal)
  }
}
