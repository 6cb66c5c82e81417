// Worked cases for networks whose answers may be a surprise.

import hubs { Edge, Problem, Swap, place }

test "an empty junction can be the best site" {
  edges = [1, 2, 3].map(to => Edge { from: 0, to, length: 1 })
  placement = place(Problem { demand: [0, 1, 1, 1], edges }, :shortest_total(1))
  expect placement.new_sites() == [0]
  expect placement.swaps == [Swap { opened: 0, closed: [1], before: 4, after: 3 }]
}
