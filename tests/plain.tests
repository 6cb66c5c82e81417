// A slow and obvious model of the spec, which shares no code with the package.

import ../src/problem { Goal, Problem }

pub data Model { problem: Problem, distances: List<List<Int?>> }

// Finds all distances by the Floyd-Warshall algorithm.
pub fn Model.new(problem: Problem) -> Model {
  size = problem.demand.size
  var distances = List.filled(size, List<Int?>.filled(size, none))
  for node in 0..size { distances[node][node] = 0 }
  for edge in problem.edges {
    lower(edit distances[edge.from][edge.to], edge.length)
    lower(edit distances[edge.to][edge.from], edge.length)
  }

  for via in 0..size {
    for from in 0..size {
      for to in 0..size {
        if distances[from][via] is some(first) and distances[via][to] is some(rest) {
          lower(edit distances[from][to], first + rest)
        }
      }
    }
  }

  Model { problem, distances }
}

fn lower(edit known: Int?, found: Int) { known = min(known else found, found) }

// The (distance, hub) of each hub that's connected to a node, nearest first.
pub fn Model.ranked(self, hubs: [Int], node: Int) -> List<(Int, Int)> {
  hubs.filter_map(hub => @distances[hub][node].map(distance => (distance, hub))).sorted()
}

pub fn Model.nodes(self) -> List<Int> { List.filled_by(@problem.demand.size, node => node) }

pub fn Model.permitted(self) -> List<Int> {
  if @problem.sites is :only(sites) { @nodes().filter(node => sites.has(node)) } else { @nodes() }
}

// Like `ranked`, without the hubs that are too far away to count.
pub fn Model.usable(self, goal: Goal, hubs: [Int], node: Int) -> List<(Int, Int)> {
  ranked = @ranked(hubs, node)
  if goal is :cover_within(range) { ranked.filter(pair => pair.0 <= range) } else { ranked }
}

// Whether these hubs serve every node that counts, and that any hub could serve. On a budget,
// nobody has to be served.
pub fn Model.serves_all(self, goal: Goal, hubs: [Int]) -> Bool {
  if goal is :most_in_range(_, _) { return true }
  possible = @permitted() + @problem.existing
  @nodes().all(node => {
    counts = goal is :cover_within(_) or @problem.demand[node] > 0
    is_left = @usable(goal, hubs, node).is_empty() and not @usable(goal, possible, node).is_empty()
    not (counts and is_left)
  })
}

pub fn Model.total(self, goal: Goal, hubs: [Int]) -> Int {
  @nodes().sum(node => @problem.demand[node] * @distance(goal, hubs, node))
}

pub fn Model.worst(self, goal: Goal, hubs: [Int]) -> Int {
  customers = @nodes().filter(node => @problem.demand[node] > 0)
  customers.map(node => @distance(goal, hubs, node)).max() else 0
}

// The nodes that have demand and no hub in range.
pub fn Model.missed(self, goal: Goal, hubs: [Int]) -> List<Int> {
  @nodes().filter(node => {
    is_in_range = @ranked(hubs, node).any(((distance, _)) => match goal {
      :shortest_worst(_) | :shortest_total(_) => true
      :cover_within(range) | :most_in_range(_, range) => distance <= range
    })

    @problem.demand[node] > 0 and not is_in_range
  })
}

pub fn Model.missed_demand(self, goal: Goal, hubs: [Int]) -> Int {
  @missed(goal, hubs).sum(node => @problem.demand[node])
}

pub fn Model.cost(self, hubs: [Int]) -> Int {
  added = hubs.filter(hub => not @problem.existing.has(hub))
  if @problem.prices is some(prices) { added.sum(hub => prices[hub]) } else { added.size }
}

pub fn Model.affords(self, goal: Goal, hubs: [Int]) -> Bool {
  if goal is :most_in_range(budget, _) { @cost(hubs) <= budget } else { true }
}

pub fn Model.objective(self, goal: Goal, hubs: [Int]) -> Int {
  match goal {
    :shortest_worst(_) => @worst(goal, hubs)
    :shortest_total(_) => @total(goal, hubs)
    :cover_within(_) => @cost(hubs)
    :most_in_range(_, _) => @missed_demand(goal, hubs)
  }
}

// An unserved node travels nowhere.
pub fn Model.distance(self, goal: Goal, hubs: [Int], node: Int) -> Int {
  if @usable(goal, hubs, node).first() is some((distance, _)) { distance } else { 0 }
}

// Every set of hubs that has the existing ones, and just `count` more on permitted sites.
pub fn Model.layouts(self, count: Int) -> List<List<Int>> {
  existing = @nodes().filter(node => @problem.existing.has(node))
  free = @permitted().filter(site => not existing.has(site))
  subsets(free, count).map(sites => existing + sites)
}

fn subsets(items: [Int], size: Int) -> List<List<Int>> {
  if size == 0 { return [[]] }
  first = items.first() else return []
  subsets(items[1..], size - 1).map(rest => rest + [first]) + subsets(items[1..], size)
}
