import ../tests/plain { Model }
import ../tests/samples { tangle }

test "a catchment has just the nodes that would have the site as a choice" {
  range = each(0, 5, Int.max_value())
  for seed in 0..200 {
    problem = tangle(seed)
    size = problem.demand.size
    model = Model(problem)
    network = Network(size, problem.edges)
    layout = Layout(network, problem.existing)

    var probe = Probe(size)
    for site in 0..size {
      var expected = List<Visit>()
      for node in 0..size {
        distance = model.distances[site][node] else continue
        rivals = model.ranked(layout.hubs.keys(), node).count(((other, _)) => other <= distance)
        if distance <= range and rivals < 2 { expected.push(Visit { node, distance }) }
      }

      probe.visit_catchment(network, layout, site, range)
      expect probe.visits.sorted_by(visit => visit.node) == expected
    }
  }
}

test "a site's users are just the nodes that are nearer to it than to any hub" {
  range = each(0, 5, Int.max_value())
  for seed in 0..200 {
    problem = tangle(seed)
    model = Model(problem)
    network = Network(problem.demand.size, problem.edges)
    layout = Layout(network, problem.existing)

    var probe = Probe(problem.demand.size)
    for site in model.nodes() {
      expected = model.nodes().filter(node => {
        distance = model.distances[site][node] else return false
        distance <= range
          and model.ranked(problem.existing, node).all(((other, _)) => other > distance)
      })

      probe.visit_users(network, layout, site, range)
      expect probe.visits.map(visit => visit.node).sorted() == expected
    }
  }
}
