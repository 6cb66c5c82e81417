import ../tests/samples { road }
import ./problem { Goal, Problem }
import ./usage { Loss }

fn described(problem: Problem, goal: Goal, hubs: [Int]) -> Placement {
  task = Task(problem, goal)
  describe(task, Layout(task.network, hubs), [])
}

test "a report says who uses each hub, and how far they go" {
  problem = Problem { ..road([2, 3, 4, 9]), demand: [1, 2, 3, 4, 0], existing: [3] }
  placement = described(problem, :shortest_total(1), [3, 0])

  expect placement.new_sites() == [0]
  expect placement.hubs.map(hub => (hub.node, hub.is_existing)) == [(0, false), (3, true)]
  expect placement.hubs[0].users == [0, 1] and placement.hubs[0].demand == 3
  expect placement.hubs[1].users == [2, 3, 4] and placement.hubs[1].demand == 7
  expect placement.trips[2] == Trip { hub: 3, distance: 4 }
  expect placement.backups[2] == Trip { hub: 0, distance: 5 }
  expect placement.total_trip == 2 * 2 + 3 * 4

  // Node 4 is farther, but nobody is there.
  expect placement.worst == Worst { node: 2, distance: 4 }
}

test "a hub that's out of range serves nobody, and is nobody's backup" {
  placement = described(road([3, 3, 4]), :cover_within(3), [0, 2])
  expect placement.unserved() == [3]
  expect placement.backups == [none, Trip { hub: 2, distance: 3 }, none, none]
  expect placement.worst == Worst { node: 1, distance: 3 }
}

test "losing a hub sends its users to their backups, and strands those without one" {
  problem = Problem { ..road([3, 1, 4, 2]), demand: [1, 1, 10, 1, 1] }
  placement = described(problem, :cover_within(4), [1, 3])
  expect placement.hubs[0].loss
    == Loss { stranded: [0, 1], extra_trip: 10 * 3, worst_trip: 4, extra_missed: 2 }
  expect placement.hubs[1].loss
    == Loss { stranded: [3, 4], extra_trip: 0, worst_trip: 3, extra_missed: 2 }
}

test "a node is missed only if it has demand, and no hub in range" {
  problem = Problem { ..road([3, 1, 1]), demand: [1, 1, 0, 1, 1] }
  expect described(problem, :cover_within(3), [0]).missed == [3, 4]
  expect described(problem, :shortest_total(1), [0]).missed == [4]
}
