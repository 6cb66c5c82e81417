// Why a sum of demand times distance can't overflow, if it counts each node at most once.

part of task

// The most that one node can add to such a sum.
pub spec fn Task.ceiling(self, node: Int) -> Int {
  claim result >= 0

  demand_at(@demand, node) * @network.total_length
}

pub proof fn under_ceiling(task: Task, node: Int, distance: Int) {
  require 0 <= node < task.demand.size, 0 <= distance <= task.network.total_length
  claim 0 <= task.demand[node] * distance <= task.ceiling(node)
}

proof fn part_of_demand(demand: [Int], nodes: [Int]) {
  require nodes.all_distinct(node => node), every node in nodes { 0 <= node < demand.size }
  require every amount in demand { amount >= 0 }
  claim nodes.sum(node => demand_at(demand, node)) <= demand.sum()
  decreases nodes.size

  last = nodes.last() else return
  rest = nodes[..nodes.size - 1]
  emptied = demand.with_item_at(last, 0)
  part_of_demand(emptied, rest)
}

pub proof fn within_limit(task: Task, nodes: [Int]) {
  require nodes.all_distinct(node => node), every node in nodes { 0 <= node < task.demand.size }
  claim nodes.sum(node => demand_at(task.demand, node)) <= max_travel
  claim nodes.sum(node => task.ceiling(node)) <= max_travel

  part_of_demand(task.demand, nodes)
  sum_scaled(
    nodes,
    task.network.total_length,
    node => demand_at(task.demand, node),
    node => task.ceiling(node),
  )
}
