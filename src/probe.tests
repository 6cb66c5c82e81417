import ../tests/plain { Model }
import ../tests/samples { tangle }

test "a catchment has just the nodes that would have the site as a choice" {
  range = each(0, 5, Int.max_value())
  for seed in 0..200 {
    problem = tangle(seed)
    size = problem.demand.size
    model = Model(problem)
    network = Network(size, problem.edges)
    layout = Layout(network, problem.existing)

    var probe = Probe(size)
    for site in 0..size {
      var expected = List<Visit>()
      for node in 0..size {
        distance = model.distances[site][node] else continue
        rivals = model.ranked(layout.hubs.keys(), node).count(((other, _)) => other <= distance)
        if distance <= range and rivals < 2 { expected.push(Visit { node, distance }) }
      }

      probe.visit_catchment(network, layout, site, range)
      expect probe.visits.sorted_by(visit => visit.node) == expected
    }
  }
}
