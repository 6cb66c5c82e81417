import ../tests/samples { road }
import ./problem { Problem }

fn farthest(problem: Problem, count: Int) -> List<Int> {
  farthest_first(Task(problem, :shortest_worst(count)), count).hubs.keys()
}

test "each new hub goes to the node that's farthest from the others" {
  expect farthest(road([1, 5, 2, 4]), 3) == [0, 4, 2]
}

test "existing hubs count as a start, and not against the number asked for" {
  expect farthest(Problem { ..road([1, 5, 2, 4]), existing: [4, 4] }, 1) == [4, 0]
}

test "a farthest node that no site can help is passed over" {
  problem = Problem { ..road([100, 1, 5]), sites: :only([1, 3]) }
  expect farthest(problem, 2) == [1, 3]
}

test "no hub is opened that would help nobody" {
  expect farthest(Problem { ..road([1, 1]), demand: [1, 0, 1] }, Int.max_value()) == [0, 2]
}

test "each piece of the network that has demand and a site needs a hub" {
  islands = Problem { demand: [1, 1, 1, 0, 1], edges: [], sites: :only([0, 1, 2, 3]) }
  expect farthest(islands, 3) == [0, 1, 2]
  expect farthest(islands, each(0..3)) fails :too_few_hubs(3)
}

fn covering(problem: Problem, range: Int) -> List<Int> {
  greedy_cover(Task(problem, :cover_within(range))).hubs.keys()
}

test "covering opens the site that reaches the most nodes first" {
  expect covering(road([2, 9, 1, 1, 2]), 2) == [4, 0]
}

test "covering counts only the nodes that are still waiting" {
  expect covering(Problem { ..road([1, 1, 1, 1]), existing: [0] }, 1) == [0, 3]
}

test "covering reaches nodes without demand, and leaves those that no site reaches" {
  problem = Problem { ..road([5, 5]), demand: [0, 1, 1], sites: :only([0, 1]) }
  expect covering(problem, 4) == [0, 1]
}

test "covering goes by the nodes that a site reaches for its price" {
  expect covering(Problem { ..road([1, 1]), prices: [3, 9, 2] }, 1) == [2, 0]
}
