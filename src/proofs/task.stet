// Why a sum of demand times distance can't overflow, if it counts each node at most once, and
// how the cost changes as hubs open and close.

part of task

// The most that one node can add to such a sum.
pub spec fn Task.ceiling(self, node: Int) -> Int {
  claim result >= 0

  demand_at(@demand, node) * @network.total_length
}

pub proof fn under_ceiling(task: Task, node: Int, distance: Int) {
  require 0 <= node < task.demand.size, 0 <= distance <= task.network.total_length
  claim 0 <= task.demand[node] * distance <= task.ceiling(node)
}

proof fn part_of_demand(demand: [Int], nodes: [Int]) {
  require nodes.all_distinct(node => node), every node in nodes { 0 <= node < demand.size }
  require every amount in demand { amount >= 0 }
  claim nodes.sum(node => demand_at(demand, node)) <= demand.sum()
  decreases nodes.size

  last = nodes.last() else return
  rest = nodes[..nodes.size - 1]
  emptied = demand.with_item_at(last, 0)
  part_of_demand(emptied, rest)
}

pub proof fn within_limit(task: Task, nodes: [Int]) {
  require nodes.all_distinct(node => node), every node in nodes { 0 <= node < task.demand.size }
  claim nodes.sum(node => demand_at(task.demand, node)) <= max_travel
  claim nodes.sum(node => task.ceiling(node)) <= max_travel

  part_of_demand(task.demand, nodes)
  sum_scaled(
    nodes,
    task.network.total_length,
    node => demand_at(task.demand, node),
    node => task.ceiling(node),
  )
}

// The code adds up the hubs' prices, where `cost_of` goes through all the nodes.
pub proof fn prices_add_up(task: Task, hubs: [Int]) {
  require hubs.all_distinct(hub => hub), every hub in hubs { 0 <= hub < task.prices.size }
  claim hubs.sum(hub => task.price_at(hub))
    == range_list(0, task.prices.size)
      .sum(node => if hubs.has(node) { task.price_at(node) } else { 0 })
  decreases hubs.size

  last = hubs.last() else return
  rest = hubs[..hubs.size - 1]
  prices_add_up(task, rest)
  sum_differs_at(
    range_list(0, task.prices.size),
    last,
    node => if hubs.has(node) { task.price_at(node) } else { 0 },
    node => if rest.has(node) { task.price_at(node) } else { 0 },
  )
}

pub proof fn cost_is_bounded(task: Task, hubs: Set<Int>) {
  claim 0 <= task.cost_of(hubs) <= max_cost

  nodes = range_list(0, task.prices.size)
  prove nodes.sum(node => task.price_at(node)) == task.prices.sum()
}

pub proof fn fewer_cost_no_more(task: Task, fewer: Set<Int>, more: Set<Int>) {
  require every hub in fewer { more.has(hub) }
  claim task.cost_of(fewer) <= task.cost_of(more)
}

pub proof fn opening_adds_its_price(task: Task, before: Set<Int>, after: Set<Int>, site: Int) {
  require 0 <= site < task.prices.size
  require every node: Int { after.has(node) == (node == site or before.has(node)) }
  claim task.cost_of(after)
    == task.cost_of(before) + if before.has(site) { 0 } else { task.price_at(site) }

  sum_differs_at(
    range_list(0, task.prices.size),
    site,
    node => if after.has(node) { task.price_at(node) } else { 0 },
    node => if before.has(node) { task.price_at(node) } else { 0 },
  )
}
