import random
import ../tests/plain { Model }
import ../tests/samples { road, tangle }
import ./problem { Edge }

fn expect_exact(layout: Layout, model: Model) {
  for node, choices in layout.choices {
    trips = model.ranked(layout.hubs.keys(), node).map(((distance, hub)) => Trip { hub, distance })
    expect choices == Choices { nearest: trips.get(0), second: trips.get(1) }
  }
}

test "a tie goes to the lower hub, and the other takes over when it closes" {
  network = Network(3, road([4, 4]).edges)
  var layout = Layout(network, [2, 0])
  expect layout.choices[1].nearest == Trip { hub: 0, distance: 4 }

  layout.close(network, 0)
  expect layout.choices[1] == Choices { nearest: Trip { hub: 2, distance: 4 } }
}

test "a hub that two others hid is found again" {
  network = Network(3, road([0, 0]).edges)
  var layout = Layout(network, [0, 1, 2])
  layout.close(network, 0)
  expect layout.choices.all(choices => choices.second == Trip { hub: 2, distance: 0 })
}

test "the two nearest hubs stay right as hubs open and close" {
  for seed in 0..300 {
    problem = tangle(seed)
    model = Model(problem)
    network = Network(problem.demand.size, problem.edges)
    var layout = Layout(network, problem.existing), rng = random.new(u64(seed))
    for _ in 0..12 {
      expect_exact(layout, model)
      node = rng.below(problem.demand.size)
      if layout.hubs.has(node) { layout.close(network, node) } else { layout.open(network, node) }
    }
  }
}

test "closing a hub is quick at a node with very many neighbors" {
  size = 50_000
  spokes = List.filled_by(size - 1, at => Edge { from: 0, to: at + 1, length: 1 })
  network = Network(size, spokes)
  var layout = Layout(network, [1, 2, 3])
  layout.close(network, 1)
  expect layout.choices[size - 1].second == Trip { hub: 3, distance: 2 }
}
