import random
import ../tests/plain { Model }
import ../tests/samples { tangle, with_prices }
import ./probe { Probe }
import ./problem { Goal }

// `try_swap` would hide a swap that was proposed wrongly, so this looks at the proposals.
test "a site's swap is its best one, and is proposed just when it would help" {
  (range, money_left) = (each(0, 2, 9), each(0, 3))
  for seed in 0..200 {
    model = Model(with_prices(tangle(seed), seed))
    var rng = random.new(u64(seed))
    added =
      model.permitted().filter(site => rng.below(3) == 0 and not model.problem.existing.has(site))
    hubs = Set.of(model.problem.existing + added).keys()
    budget = model.cost(hubs) + money_left
    goal: Goal = :most_in_range(budget, range)

    task = Task(model.problem, goal)
    layout = Layout(task.network, hubs)
    stakes = Stakes(task, layout, budget)
    var probe = Probe(task.demand.size)
    for site in task.sites.filter(site => not hubs.has(site)) {
      options = [hubs + [site]] + added.map(closed => hubs.filter(hub => hub != closed) + [site])
      helpful = options.filter(option => {
        model.affords(goal, option) and model.objective(goal, option) < model.objective(goal, hubs)
      })

      probe.visit_catchment(task.network, layout, site, range)
      proposed = stakes.hubs_to_close(task, layout, site, probe.visits)
        .map(closed => { hubs.filter(hub => not closed.has(hub)) + [site] })

      expect proposed.map(option => model.objective(goal, option))
        == helpful.map(option => model.objective(goal, option)).min()
      if proposed is some(option) { expect helpful.has(option) and stakes.may_help(task, site) }
    }
  }
}
