// Worked cases for prices, budgets and who is missed.

import hubs { Goal, Loss, Problem, Refusal, place }
import ./samples { road }

const limit = 1_000_000_000_000_000_000

// The villages of README.md.
fn villages(prices: List<Int>? = none) -> Problem {
  Problem {
    ..road([4, 6, 2, 3]),
    demand: [10, 5, 20, 5, 40],
    sites: :only([1, 3, 4]),
    existing: [0],
    prices,
  }
}

test "covering takes two cheap sites over one dear one" {
  plain = place(road([5, 5]), :cover_within(5))
  expect plain.new_sites() == [1] and plain.objective == 1

  priced = place(Problem { ..road([5, 5]), prices: [2, 9, 3] }, :cover_within(5))
  expect priced.new_sites() == [0, 2] and priced.objective == 5 and priced.cost == 5
}

test "a free site isn't opened unless it's needed" {
  placement = place(Problem { ..road([5, 5]), prices: [0, 1, 9] }, :cover_within(5))
  expect placement.new_sites() == [1] and placement.cost == 1
}

test "the shortest total takes the dear site, and says what it costs and what losing it would miss" {
  placement = place(Problem { ..road([5]), demand: [3, 4], prices: [1, 50] }, :shortest_total(1))
  expect placement.new_sites() == [1] and placement.cost == 50 and placement.objective == 15
  expect placement.missed.is_empty()
  expect placement.hubs[0].loss
    == Loss { stranded: [0, 1], extra_trip: 0, worst_trip: 0, extra_missed: 7 }
}

test "bad prices are refused under every goal" {
  goal: Goal = each(:shortest_worst(1), :shortest_total(1), :cover_within(3))
  expect place(villages([1, 1, 1, 1]), goal) fails :wrong_price_count
  expect place(villages([]), goal) fails :wrong_price_count
  expect place(villages([1, 1, -1, 1, 1]), goal) fails :negative_price(2)
  expect place(villages([limit, 1, 0, 0, 0]), goal) fails :prices_too_large
}

test "a refusal of prices says why" {
  expect "{Refusal.wrong_price_count}" == "the prices aren't one for each node"
  expect "{Refusal.negative_price(2)}" == "node 2 has a negative price"
  expect "{Refusal.prices_too_large}" == "the prices add up to over 10^18, so use larger units"
}
