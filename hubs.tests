import ./tests/samples { road }

fn any_goal() -> Goal {
  each(:shortest_worst(2), :shortest_total(2), :cover_within(2), :most_in_range(2, 2))
}

test "a network without nodes needs no hubs" {
  placement = place(Problem { demand: [], edges: [] }, any_goal())
  expect placement.hubs.is_empty() and placement.worst is none and placement.total_trip == 0
}

test "with no sites and no hubs, everyone is unserved" {
  expect place(Problem { ..road([1]), sites: :only([]) }, any_goal()).unserved() == [0, 1]
}

test "a bad problem is refused" {
  expect place(Problem { ..road([1]), existing: [2] }, any_goal()) fails :no_such_node(2)
}

test "any input at all is either placed or refused" (problem: Problem, goal: Goal) {
  placement = place(problem, goal) catch _ { return }
  expect placement.trips.size == problem.demand.size
}
