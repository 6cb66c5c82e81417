const one_hub: Goal = :shortest_total(1)

fn pair(length: Int, demand: Int = 1) -> Problem {
  Problem { demand: [0, demand], edges: [Edge { from: 0, to: 1, length }] }
}

test "a node that isn't in the network is refused, wherever it's named" {
  node = each(-1, 2, Int.max_value())
  problem = each(
    Problem { ..pair(1), edges: [Edge { from: node, to: 0, length: 1 }] },
    Problem { ..pair(1), edges: [Edge { from: 0, to: node, length: 1 }] },
    Problem { ..pair(1), sites: :only([0, node]) },
    Problem { ..pair(1), existing: [0, node] },
  )

  expect problem.check(one_hub) fails :no_such_node(named) and named == node
}

test "negative numbers are refused" {
  expect pair(-1).check(one_hub) fails :negative_length(Edge { length: -1, .. })
  expect pair(1, demand: -1).check(one_hub) fails :negative_demand(1)

  goal: Goal = each(:shortest_worst(-1), :shortest_total(-1), :cover_within(-1))
  expect pair(1).check(goal) fails :negative_goal
}

test "totals are accepted up to the limit, and no further" {
  pair(1_000_000_000, demand: 1_000_000_000).check(one_hub)
  expect pair(1_000_000_001, demand: 1_000_000_000).check(one_hub) fails :too_large
  expect pair(Int.max_value(), demand: 0).check(one_hub) fails :too_large
  expect pair(0, demand: Int.max_value()).check(one_hub) fails :too_large
}

test "a refusal says what's wrong" { expect "{Refusal.no_such_node(7)}" == "there's no node 7" }

fn priced(prices: [Int]) -> Problem { Problem { ..pair(1), existing: [1], prices: copy prices } }

test "prices are accepted up to the limit, and no further" {
  priced([max_cost - 1, 1]).check(one_hub)
  expect priced([max_cost, 1]).check(one_hub) fails :prices_too_large
  expect priced([Int.max_value(), Int.max_value()]).check(one_hub) fails :prices_too_large
}

test "prices have to be one for each node, and not negative even where a hub exists" {
  expect priced(List.filled(each(0, 1, 3), 1)).check(one_hub) fails :wrong_price_count
  expect priced([0, -1]).check(one_hub) fails :negative_price(1)
}
