import ../../tests/plain { Model }
import ../../tests/samples { tangle }
import ../problem { Problem }

test "two nodes share a zone just when edges that are in range connect them" {
  range = each(0, 2, 9, Int.max_value())
  for seed in 0..200 {
    problem = tangle(seed)
    model = Model(Problem { ..problem, edges: problem.edges.filter(edge => edge.length <= range) })
    zones = Zones(Network(problem.demand.size, problem.edges), range)
    expect Set.of(zones.numbers).size == zones.count
    for a in model.nodes() {
      for b in model.nodes() {
        expect (zones.numbers[a] == zones.numbers[b]) == (model.distances[a][b] is not none)
      }
    }
  }
}
