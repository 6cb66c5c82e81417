// Worked cases for what each goal makes of prices.

import hubs { Goal, Loss, Problem, place }
import ../samples { road }

test "covering takes two cheap sites over one dear one" {
  plain = place(road([5, 5]), :cover_within(5))
  expect plain.new_sites() == [1] and plain.objective == 1

  priced = place(Problem { ..road([5, 5]), prices: [2, 9, 3] }, :cover_within(5))
  expect priced.new_sites() == [0, 2] and priced.objective == 5 and priced.cost == 5
}

test "a free site isn't opened unless it's needed" {
  goal: Goal = each(:cover_within(5), :most_in_range(budget: 1, range: 5))
  placement = place(Problem { ..road([5, 5]), prices: [0, 1, 9] }, goal)
  expect placement.new_sites() == [1] and placement.cost == 1
}

test "the shortest total takes the dear site, and says what it costs and what losing it would miss" {
  placement = place(Problem { ..road([5]), demand: [3, 4], prices: [1, 50] }, :shortest_total(1))
  expect placement.new_sites() == [1] and placement.cost == 50 and placement.objective == 15
  expect placement.missed.is_empty()
  expect placement.hubs[0].loss
    == Loss { stranded: [0, 1], extra_trip: 0, worst_trip: 0, extra_missed: 7 }
}
