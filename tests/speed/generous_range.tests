// Checks that covering and a budget are quick if any site reaches its whole piece, even beside
// stray nodes or other pieces.

import hubs { Edge, Goal, Placement, Problem, place }
import ../samples { beside, grid, lived_in, shuffled, strays, uneven }
import ./grids { any_seed, drawn_side, even_side, generous, marked_up, middle }

fn any_limit() -> Int? { each(none, 0) }

test "covering with a generous range opens one hub" {
  placement = place(grid(even_side), :cover_within(1000), any_limit())
  expect placement.new_sites() == [0] and placement.cost == 1 and placement.swaps.is_empty()
}

test "covering with a generous range opens the cheapest site" {
  prices = List.filled_by(even_side * even_side, node => if node == middle { 2 } else { 5 })
  placement = place(Problem { ..grid(even_side), prices }, :cover_within(1000), any_limit())
  expect placement.new_sites() == [middle] and placement.cost == 2 and placement.swaps.is_empty()
}

const stray = even_side * even_side

fn grid_and_stray() -> Problem { beside(grid(even_side), strays([1])) }

test "a stray node that isn't permitted is just missed" {
  problem = Problem { ..grid_and_stray(), sites: :only(List.filled_by(stray, node => node)) }
  goal: Goal = each(:most_in_range(budget: 1, range: 1000), :cover_within(1000))
  placement = place(problem, goal, any_limit())
  expect placement.new_sites() == [0] and placement.swaps.is_empty() and placement.objective == 1
  expect placement.missed == [stray] and placement.unserved() == [stray]
}

test "a stray node that's permitted is missed on a budget of 1" {
  placement = place(grid_and_stray(), :most_in_range(budget: 1, range: 1000), any_limit())
  expect placement.new_sites() == [0] and placement.missed == [stray]
}

test "a stray node that's permitted gets a hub if there's money for it" {
  goal: Goal = each(:most_in_range(budget: 2, range: 1000), :cover_within(1000))
  placement = place(grid_and_stray(), goal, any_limit())
  expect placement.new_sites() == [0, stray] and placement.missed.is_empty()
}

// One grid, or two that have no edge between them, or one that's out of range.
fn any_land() -> Problem {
  var land = beside(grid(drawn_side), grid(each(0, drawn_side / 2)))
  if land.demand.size > drawn_side * drawn_side and each(false, true) {
    land.edges.push(Edge { from: 0, to: drawn_side * drawn_side, length: generous + 1 })
  }

  land
}

// Whether each new hub is the cheapest among its own users, and the lowest of those that tie.
fn has_cheapest_sites(problem: Problem, placement: Placement) -> Bool {
  prices = problem.prices else panic("the problem has prices")
  placement.hubs.all(hub => hub.users.min_by(user => prices[user]) == hub.node)
}

test "a range that any site meets is covered from the cheapest in each piece" {
  seed = any_seed()
  problem = shuffled(uneven(any_land(), seed), seed)
  placement = place(problem, :cover_within(generous))
  expect has_cheapest_sites(problem, placement)
  expect placement.hubs.size == 1 + Int(problem.demand.size > drawn_side * drawn_side)
  expect placement.unserved().is_empty() and placement.swaps.is_empty()
}

// A grid beside what no site of its own can reach: stray nodes, which may outweigh all of it or not
// be permitted, or another grid, which may be empty.
fn any_split_land() -> Problem {
  match each(0..5) {
    0 => beside(grid(drawn_side), strays([1, 1, 1]))
    1 => beside(grid(drawn_side), strays([1, 1_000_000]))
    2 => Problem {
      ..beside(grid(drawn_side), strays([1_000_000])),
      sites: :only(List.filled_by(drawn_side * drawn_side, node => node)),
    }
    3 => beside(grid(drawn_side), grid(drawn_side))
    else => beside(lived_in(grid(drawn_side), _ => false), grid(drawn_side))
  }
}

test "with a range that any site meets, a budget only has each piece's cheapest site to weigh" {
  seed = any_seed()
  problem = marked_up(shuffled(uneven(any_split_land(), seed), seed), 100)
  cover = place(problem, :cover_within(generous))
  expect has_cheapest_sites(problem, cover)

  // The first of these pays for any one hub, and never for two.
  trimmed = Problem { ..problem, sites: :only(cover.new_sites()) }
  for budget in [200, 350, 1000] {
    goal: Goal = :most_in_range(budget, generous)
    expect place(problem, goal) == place(trimmed, goal)
  }
}
