// Worked cases for networks whose answers may be a surprise.

import hubs { Edge, Loss, Problem, Swap, place }
import ../samples { road }

test "an empty junction can be the best site" {
  edges = [1, 2, 3].map(to => Edge { from: 0, to, length: 1 })
  placement = place(Problem { demand: [0, 1, 1, 1], edges }, :shortest_total(1))
  expect placement.new_sites() == [0]
  expect placement.swaps == [Swap { opened: 0, closed: [1], before: 4, after: 3 }]
}

test "across an edge of no length, a hub may have no users and be everyone's backup" {
  problem = Problem { ..road([0, 5]), demand: [2, 3, 4], existing: [0, 1] }
  placement = place(problem, :shortest_total(0))
  expect placement.total_trip == 20
  expect placement.hubs[0].users == [0, 1, 2] and placement.hubs[1].users.is_empty()
  expect placement.backups.map(backup => backup?.hub) == [1, 1, 1]

  no_loss = Loss { stranded: [], extra_trip: 0, worst_trip: 5, extra_missed: 0 }
  expect placement.hubs.map(hub => hub.loss) == [no_loss, no_loss]
}
