// What a caller asks for, and why it may be refused.

import ./routes { has_route }

// An edge can be traveled in either direction.
pub data Edge { from: Int, to: Int, length: Int }

// Where new hubs may go.
pub type Sites = anywhere | only(List<Int>)

pub data Problem {
  // Has an item for each node, so the nodes are numbered 0..demand.size.
  demand: List<Int>,
  edges: List<Edge>,
  sites: Sites = :anywhere,
  // Hubs that are there already. They needn't be on permitted sites.
  existing: List<Int> = [],
  // What a new hub costs at each node. If they're left out, each is 1.
  prices: List<Int>? = none,
}

pub type Goal =
  | shortest_worst(Int)  // Holds the most new hubs to place, as the next does.
  | shortest_total(Int)
  | cover_within(Int)                       // Holds the longest trip to allow.
  | most_in_range(budget: Int, range: Int)  // Its range is only a target, and cuts nobody off.

// The longest trip that counts as being served. Only covering cuts anyone off.
pub fn Goal.cutoff(self) -> Int {
  if self is :cover_within(range) { range } else { Int.max_value() }
}

// The longest trip that counts as being in range. A node whose trip is longer is missed.
pub fn Goal.range(self) -> Int {
  match self {
    :shortest_worst(_) | :shortest_total(_) => Int.max_value()
    :cover_within(range) | :most_in_range(_, range) => range
  }
}

pub type Refusal =
  | no_such_node(Int)
  | negative_length(Edge)
  | negative_demand(Int)  // Holds the node.
  | negative_goal
  | too_large
  | too_few_hubs(Int)  // Holds how many new hubs it takes to reach each piece of the network.
  | wrong_price_count
  | negative_price(Int)  // Holds the node.
  | prices_too_large
  | negative_swap_limit

Refusal is Shown {
  fn text(self) -> Text {
    match self {
      :no_such_node(node) => "there's no node {node}"
      :negative_length(edge) => "the edge from {edge.from} to {edge.to} has a negative length"
      :negative_demand(node) => "node {node} has a negative demand"
      :negative_goal => "the goal's number of hubs, budget or distance is negative"
      :too_large => "the total length times the total demand is over 10^18, so use larger units"
      :too_few_hubs(needed) => "reaching everyone takes {needed.with_noun("new hub", "new hubs")}"
      :wrong_price_count => "the prices aren't one for each node"
      :negative_price(node) => "node {node} has a negative price"
      :prices_too_large => "the prices add up to over 10^18, so use larger units"
      :negative_swap_limit => "the limit on swaps is negative"
    }
  }
}

// No trip is longer than all the edges together, so this bounds every total. It leaves room to add
// a few such totals in an Int.
pub const max_travel = 1_000_000_000_000_000_000

// The most that all the prices may add up to, which bounds every cost.
pub const max_cost = 1_000_000_000_000_000_000

// Fails with the first thing that's wrong.
pub fn Problem.check(self, goal: Goal) fails Refusal {
  claim succeeds == @is_valid(goal)
  claim if fails refusal { @deserves(goal, refusal) }

  for edge in @edges {
    @check_node(edge.from)
    @check_node(edge.to)
    if edge.length < 0 { fail :negative_length(edge) }
  }

  if @demand.find_where(amount => amount < 0) is some(node) { fail :negative_demand(node) }
  for hub in @existing { @check_node(hub) }
  if @sites is :only(sites) {
    for site in sites { @check_node(site) }
  }

  if goal.least_amount() < 0 { fail :negative_goal }
  if not @fits() { fail :too_large }
  if @prices is some(prices) { check_prices(prices, @demand.size) }
}

fn check_prices(prices: [Int], node_count: Int) fails Refusal {
  if prices.size != node_count { fail :wrong_price_count }
  if prices.find_where(price => price < 0) is some(node) { fail :negative_price(node) }

  var total: i128 = 0
  for price in prices { total += price }
  if total > max_cost { fail :prices_too_large }
}

fn Problem.check_node(self, node: Int) fails Refusal {
  if not (0 <= node < @demand.size) { fail :no_such_node(node) }
}

// Each total counts as at least 1, since the other has to fit by itself too.
fn Problem.fits(self) -> Bool {
  claim result == @is_small_enough()

  var length: i128 = 0, demand: i128 = 0
  for edge in @edges { length += edge.length }
  for amount in @demand { demand += amount }
  max(length, 1) <= max_travel / max(demand, 1)
}

fn Goal.least_amount(self) -> Int {
  match self {
    :shortest_worst(count) | :shortest_total(count) => count
    :cover_within(range) => range
    :most_in_range(budget, range) => min(budget, range)
  }
}

// Claims use the definitions below.

pub spec fn Problem.is_valid(self, goal: Goal) -> Bool {
  size = @demand.size
  (every edge in @edges {
    0 <= edge.from < size and 0 <= edge.to < size and edge.length >= 0
  })
    and (every amount in @demand { amount >= 0 })
    and (every hub in @existing { 0 <= hub < size })
    and (if @sites is :only(sites) {
      every site in sites { 0 <= site < size }
    })
    and not goal.is_negative()
    and @is_small_enough()
    and @has_valid_prices()
}

pub spec fn Problem.has_valid_prices(self) -> Bool {
  if @prices is some(prices) {
    prices.size == @demand.size
      and prices.sum() <= max_cost
      and every price in prices { price >= 0 }
  }
}

// What the refusal says is true of this problem, and is a reason for it not to be valid.
pub spec fn Problem.deserves(self, goal: Goal, refusal: Refusal) -> Bool {
  match refusal {
    :no_such_node(node) => not (0 <= node < @demand.size) and @mentions(node)
    :negative_length(edge) => @edges.has(edge) and edge.length < 0
    :negative_demand(node) => 0 <= node < @demand.size and @demand[node] < 0
    :negative_goal => goal.is_negative()
    :too_large => not @is_small_enough()
    :too_few_hubs(_) | :negative_swap_limit => false
    :wrong_price_count => @prices is some(prices) and prices.size != @demand.size
    :negative_price(node) =>
      @prices is some(prices) and 0 <= node < prices.size and prices[node] < 0
    :prices_too_large => @prices is some(prices) and prices.sum() > max_cost
  }
}

spec fn Problem.mentions(self, node: Int) -> Bool {
  @existing.has(node)
    or (@sites is :only(sites) and sites.has(node))
    or any edge in @edges { edge.from == node or edge.to == node }
}

spec fn Goal.is_negative(self) -> Bool {
  match self {
    :shortest_worst(count) | :shortest_total(count) => count < 0
    :cover_within(range) => range < 0
    :most_in_range(budget, range) => budget < 0 or range < 0
  }
}

pub spec fn Problem.is_small_enough(self) -> Bool {
  max(@edges.sum(edge => edge.length), 1) * max(@demand.sum(), 1) <= max_travel
}

pub spec fn Goal.allows(self, length: Int) -> Bool {
  if self is :cover_within(range) { length <= range } else { true }
}

pub spec fn Goal.reaches(self, length: Int) -> Bool {
  match self {
    :shortest_worst(_) | :shortest_total(_) => true
    :cover_within(range) | :most_in_range(_, range) => length <= range
  }
}

pub spec fn Goal.affords(self, cost: Int) -> Bool {
  if self is :most_in_range(budget, _) { cost <= budget } else { true }
}

pub spec fn Problem.permits(self, node: Int) -> Bool {
  match @sites {
    :anywhere => 0 <= node < @demand.size
    :only(sites) => sites.has(node)
  }
}

// A hub that's listed twice counts once.
pub spec fn Problem.existing_count(self) -> Int { SpecSet.of(@existing).size() }

// What these hubs cost together.
pub spec fn Problem.cost_of(self, hubs: [Int]) -> Int {
  range_list(0, @demand.size).sum(node => if hubs.has(node) { @price_at(node) } else { 0 })
}

// An existing hub costs nothing, whatever its node's price.
pub spec fn Problem.price_at(self, node: Int) -> Int {
  if @existing.has(node) { return 0 }
  if @prices is some(prices) { prices.get(node) else 0 } else { 1 }
}

pub spec fn Problem.may_have_hub(self, node: Int) -> Bool { @permits(node) or @existing.has(node) }

// The nodes that have to be served if they can be: all of them when covering, none on a budget, and
// otherwise those that have demand.
pub spec fn Problem.counts(self, goal: Goal, node: Int) -> Bool {
  0 <= node < @demand.size and match goal {
    :shortest_worst(_) | :shortest_total(_) => @demand[node] > 0
    :cover_within(_) => true
    :most_in_range(_, _) => false
  }
}

pub spec fn Problem.is_out_of_reach(self, goal: Goal, node: Int) -> Bool {
  every site: Int {
    every length: Int {
      if @may_have_hub(site) and has_route(@edges, site, node, length) { not goal.allows(length) }
    }
  }
}
