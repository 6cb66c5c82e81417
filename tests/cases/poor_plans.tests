// Worked cases for README.md's warnings that a plan may not be the best.

import hubs { Edge, Problem, Worst, place }
import ../samples { beside, even_road }

test "one more hub can make the worst trip longer" {
  edges = [(0, 1, 3), (1, 3, 3), (0, 2, 2), (2, 3, 2), (2, 4, 2)].map(((from, to, length)) => Edge {
    from,
    to,
    length,
  })

  problem = Problem { demand: [1, 1, 1, 1, 1], edges }

  two = place(problem, :shortest_worst(2))
  expect two.new_sites() == [1, 2] and two.objective == 2

  three = place(problem, :shortest_worst(3))
  expect three.new_sites() == [0, 3, 4] and three.swaps.is_empty()
  expect three.worst == Worst { node: 1, distance: 3 }
}

test "ties can leave the worst trip at twice the best" {
  roads = beside(even_road(101), even_road(101))
  by_worst = place(roads, :shortest_worst(2))
  expect by_worst.new_sites() == [0, 101] and by_worst.swaps.is_empty()
  expect by_worst.worst?.distance == 100

  by_total = place(roads, :shortest_total(2))
  expect by_total.new_sites() == [50, 151] and by_total.total_trip == 5100
  expect by_total.worst?.distance == 50
}

test "a first plan for the shortest total ignores how much demand a node has" {
  var problem = even_road(101)
  problem.demand[100] = 1_000_000

  first = place(problem, :shortest_total(1), max_swaps: 0)
  expect first.new_sites() == [0] and first.total_trip == 100_004_950

  last = place(problem, :shortest_total(1))
  expect last.new_sites() == [100] and last.total_trip == 5050
}

test "a budget that could pay to cover everyone may still miss someone" {
  problem = Problem { ..even_road(4), prices: [2, 3, 3, 2] }
  cover = place(problem, :cover_within(1))
  expect cover.new_sites() == [0, 3] and cover.cost == 4

  plan = place(problem, :most_in_range(budget: 4, range: 1))
  expect plan.new_sites() == [1] and plan.cost == 3
  expect plan.swaps.is_empty() and plan.missed == [3]
}
