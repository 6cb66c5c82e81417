import ../tests/plain { Model }
import ../tests/samples { tangle }
import ./probe { Probe }
import ./problem { Goal }
import ./seeding

const goal: Goal = :shortest_total(3)

// Tries closing each new hub in turn, and measures everything again.
fn plain_replaceable(model: Model, hubs: [Int], site: Int, cutoff: Int) -> List<Closable> {
  hubs.filter(hub => not model.problem.existing.has(hub)).filter_map(hub => {
    swapped = hubs.filter(other => other != hub) + [site]
    is_replaceable = model.serves_all(goal, swapped) and model.worst(goal, swapped) <= cutoff
    change = model.total(goal, swapped) - model.total(goal, hubs)
    if is_replaceable { Closable { hub, change } } else { none }
  })
}

test "a forecast is exactly what each swap would do, and has the cheapest" {
  cutoff = each(0, 2, 9, Int.max_value())
  for seed in 0..100 {
    problem = tangle(seed)
    model = Model(problem)
    task = Task(problem, goal)
    layout = seeding.farthest_first(task, 3) catch :too_few_hubs(_) { continue }
    forecast = Forecast(task, layout, cutoff)

    var probe = Probe(problem.demand.size)
    for site in task.sites.filter(site => not layout.hubs.has(site)) {
      probe.visit_catchment(task.network, layout, site, cutoff)
      listed = forecast.replaceable(task, layout, probe.visits)
      all = plain_replaceable(model, layout.hubs.keys(), site, cutoff)
      expect listed == all.filter(closable => listed.has(closable))
      expect listed.min_by(closable => closable.change) == all.min_by(closable => closable.change)

      // A hub is listed if the site could take any of the users that it has within the cutoff.
      users = probe.visits.map(visit => visit.node).filter(node => task.must_serve(node))
      rivals = users.filter_map(node => within(layout.choices[node].nearest, cutoff)?.hub)
      expect all.all(closable => listed.has(closable) or not rivals.has(closable.hub))
    }
  }
}
