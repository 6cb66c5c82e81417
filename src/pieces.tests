import ../tests/plain { Model }
import ../tests/samples { tangle }
import ./problem { Problem }

test "two nodes share a piece just when edges that are in range connect them" {
  range = each(0, 2, 9, Int.max_value())
  for seed in 0..200 {
    problem = tangle(seed)
    model = Model(Problem { ..problem, edges: problem.edges.filter(edge => edge.length <= range) })
    pieces = Pieces(Network(problem.demand.size, problem.edges), range)
    expect Set.of(pieces.numbers).size == pieces.count
    for a in model.nodes() {
      for b in model.nodes() {
        expect (pieces.numbers[a] == pieces.numbers[b]) == (model.distances[a][b] is not none)
      }
    }
  }
}
