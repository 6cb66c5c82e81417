import ../tests/plain { Model }
import ../tests/samples { tangle, with_prices }
import ./problem { Goal }
import ./skipping/tallies { missed_by_zone, waiting_by_zone }

fn plain_gain(model: Model, goal: Goal, hubs: [Int], site: Int) -> Int {
  if goal is :most_in_range(_, _) {
    return model.missed_demand(goal, hubs) - model.missed_demand(goal, hubs + [site])
  }

  model.nodes().count(node => {
    model.usable(goal, hubs, node).is_empty() and not model.usable(goal, [site], node).is_empty()
  })
}

test "each award goes to the bid that would win if all of them were counted again" {
  range = each(0, 2, 9, 100)
  goal: Goal = each(:cover_within(range), :most_in_range(budget: 12, range: range))
  for seed in 0..100 {
    model = Model(with_prices(tangle(seed), seed))
    task = Task(model.problem, goal)
    var layout = Layout(task.network, task.existing.keys()), probe = Probe(task.demand.size)
    var bids = task.sites.map(site => Bid { site, price: task.prices[site], gain: 1000 })
    unmet = if goal is :cover_within(_) {
      waiting_by_zone(task, layout)
    } else {
      missed_by_zone(task, layout)
    }

    var auction = Auction(task, bids, unmet), money = 12
    while auction.award(task, layout, money, edit probe) is some(winner) {
      current = bids.filter(bid => bid.price <= money).map(bid => {
        Bid { ..bid, gain: plain_gain(model, goal, layout.hubs.keys(), bid.site) }
      })

      expect current.has(winner) and not current.any(bid => is_better(bid, winner))
      layout.open(task.network, winner.site)
      money -= winner.price
      bids.retain(bid => bid.site != winner.site)
    }

    expect bids.all(bid => bid.price > money)
  }
}
