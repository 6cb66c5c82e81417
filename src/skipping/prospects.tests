import random
import ../../tests/plain { Model }
import ../../tests/samples { patchwork, tangle }
import ../probe { Probe, Visit }
import ../problem { Goal, Problem }

const goal: Goal = :shortest_total(3)

fn any_problems() -> List<Problem> {
  if each(true, false) { List.filled_by(100, tangle) } else { List.filled_by(100, patchwork) }
}

fn drawn_hubs(task: Task, edit rng: random.Rng) -> List<Int> {
  task.existing.keys() + task.sites.filter(_ => rng.below(3) == 0)
}

test "the sites that may help are just those that would have shortened a trip in some layout" {
  var rng = random.new(1)
  for problem in any_problems() {
    (model, task) = (Model(problem), Task(problem, goal))
    var prospects = Prospects(task.demand.size), helpful = Set<Int>()
    for _ in 0..3 {
      hubs = drawn_hubs(task, edit rng)
      if not model.serves_all(goal, hubs) { continue }
      helpful.extend(model.nodes().filter(node => shortens_a_trip(model, hubs, node)))
      prospects.update(task, Layout(task.network, hubs))
      expect model.nodes().all(node => prospects.may_help(node) == helpful.has(node))
    }
  }
}

fn shortens_a_trip(model: Model, hubs: [Int], site: Int) -> Bool {
  model.nodes().any(node => {
    distance = model.distances[site][node] else return false
    model.problem.demand[node] > 0 and distance < model.distance(goal, hubs, node)
  })
}

test "trimming takes nobody who has to be served out of a catchment" {
  var rng = random.new(1)
  for problem in any_problems() {
    task = Task(problem, goal)
    var prospects = Prospects(task.demand.size), probe = Probe(task.demand.size)
    for _ in 0..3 {
      layout = Layout(task.network, drawn_hubs(task, edit rng))
      prospects.update(task, layout)
      for site in task.sites {
        probe.visit_catchment(task.network, layout, site, goal.cutoff())
        whole = customers(task, probe)
        probe.visit_trimmed_catchment(task.network, layout, site, prospects.search_margins())
        expect customers(task, probe) == whole
      }
    }
  }
}

fn customers(task: Task, probe: Probe) -> List<Visit> {
  probe.visits.filter(visit => task.must_serve(visit.node)).sorted_by(visit => visit.node)
}
