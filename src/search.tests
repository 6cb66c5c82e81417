import ../tests/samples { road }
import ./problem { Edge, Goal, Problem }

fn swaps_from(problem: Problem, goal: Goal, hubs: [Int]) -> List<Swap> {
  task = Task(problem, goal)
  var layout = Layout(task.network, hubs)
  improve(task, edit layout)
}

test "the total draws a hub to the demand, and the worst trip to the middle" {
  problem = Problem { ..road([5, 5]), demand: [1, 1, 9] }
  expect swaps_from(problem, :shortest_total(1), [1])
    == [Swap { opened: 2, closed: [1], before: 50, after: 15 }]
  expect swaps_from(problem, :shortest_worst(1), [2])
    == [Swap { opened: 1, closed: [2], before: 10, after: 5 }]
}

test "a swap that only ties isn't made" {
  goal: Goal = each(:shortest_worst(1), :shortest_total(1))
  expect swaps_from(road([5]), goal, [each(0, 1)]).is_empty()
}

test "an existing hub stays, however badly it's placed" {
  goal: Goal = each(:shortest_worst(0), :shortest_total(0))
  expect swaps_from(Problem { ..road([9, 1, 1]), existing: [0] }, goal, [0]).is_empty()
}

test "an island doesn't lose its only hub, however little demand it has" {
  problem = Problem { ..road([50]), demand: [99, 99, 1] }
  goal: Goal = each(:shortest_worst(2), :shortest_total(2))
  expect swaps_from(problem, goal, [0, 2]).is_empty()
}

test "covering closes a new hub that isn't needed, and never an existing one" {
  problem = Problem { ..road([1, 1]), existing: [0, 1] }
  expect swaps_from(problem, :cover_within(1), [0, 1, 2])
    == [Swap { opened: none, closed: [2], before: 1, after: 0 }]
}

test "covering replaces two hubs with one" {
  expect swaps_from(road([1, 1]), :cover_within(1), [0, 2])
    == [Swap { opened: 1, closed: [0, 2], before: 2, after: 1 }]
}

test "two hubs don't both close if a node has only them" {
  // Node 0 could replace either of the hubs 1 and 2, but doesn't reach node 3.
  edges = [(0, 1), (0, 2), (1, 3), (2, 3)].map(((from, to)) => Edge { from, to, length: 1 })
  problem = Problem { demand: [1, 1, 1, 1], edges }
  expect swaps_from(problem, :cover_within(1), [1, 2]).is_empty()
}

test "covering replaces a hub with a cheaper one, and closes the free hub that this makes spare" {
  problem = Problem { ..road([1, 1]), prices: [9, 2, 0] }
  expect swaps_from(problem, :cover_within(1), [0, 2])
    == [Swap { opened: 1, closed: [0, 2], before: 9, after: 2 }]
}

test "covering replaces two hubs only with a site that costs less than both together" {
  swaps = swaps_from(Problem { ..road([1, 1]), prices: [2, 4, 3] }, :cover_within(1), [0, 2])
  expect swaps == [Swap { opened: 1, closed: [0, 2], before: 5, after: 4 }]
  expect swaps_from(Problem { ..road([1, 1]), prices: [2, 5, 3] }, :cover_within(1), [0, 2]) == []
}

test "of two hubs that back each other up, covering drops the dearer" {
  expect swaps_from(Problem { ..road([1]), prices: [1, 2] }, :cover_within(1), [0, 1])
    == [Swap { opened: none, closed: [1], before: 3, after: 1 }]
}

test "on a budget, a swap may open a site and close none" {
  expect swaps_from(road([5]), :most_in_range(budget: 2, range: 4), [0])
    == [Swap { opened: 1, closed: [], before: 1, after: 0 }]
}

test "on a budget, a swap closes every hub that it makes spare" {
  expect swaps_from(star(), :most_in_range(budget: 3, range: 1), [1, 2])
    == [Swap { opened: 0, closed: [1, 2], before: 1, after: 0 }]
}

// Three nodes around node 0.
fn star() -> Problem {
  Problem { demand: [1, 1, 1, 1], edges: [1, 2, 3].map(to => Edge { from: 0, to, length: 1 }) }
}

test "on a budget, a piece may lose its last hub, but only to a site that's affordable" {
  islands = Problem { demand: [1, 2, 3], edges: [], prices: [4, 5, 6] }
  expect swaps_from(islands, :most_in_range(budget: 5, range: 0), [0])
    == [Swap { opened: 1, closed: [0], before: 5, after: 4 }]
}
