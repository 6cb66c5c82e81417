import random
import ../tests/plain { Model }
import ../tests/samples { patchwork, tangle }
import ./problem { Goal }

const goal: Goal = :shortest_total(3)

test "the prospects are just the nodes where a hub would have shortened a trip in some layout" {
  is_tangle = each(true, false)
  for seed in 0..100 {
    model = Model(if is_tangle { tangle(seed) } else { patchwork(seed) })
    task = Task(model.problem, goal)
    var rng = random.new(u64(seed)), prospects = Prospects(task.demand.size), helpful = Set<Int>()
    for _ in 0..3 {
      hubs = task.existing.keys() + task.sites.filter(_ => rng.below(3) == 0)
      helpful.extend(model.nodes().filter(node => shortens_a_trip(model, hubs, node)))
      prospects.update(task, Layout(task.network, hubs))
      expect model.nodes().all(node => prospects.may_help(node) == helpful.has(node))
    }
  }
}

fn shortens_a_trip(model: Model, hubs: [Int], site: Int) -> Bool {
  model.nodes().any(node => {
    distance = model.distances[site][node] else return false
    model.problem.demand[node] > 0 and distance < model.distance(goal, hubs, node)
  })
}
