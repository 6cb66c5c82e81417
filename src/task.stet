// A problem that has been checked, with what every stage of the search needs to know about it.

import ./layout { Layout, Trip }
import ./network { Network }
import ./problem { Goal, Problem, Refusal }

pub type Task {
  pub readonly goal: Goal,
  pub readonly network: Network,
  pub readonly demand: List<Int>,
  pub readonly existing: Set<Int>,
  // The permitted sites that have no existing hub, in order.
  pub readonly sites: List<Int>,
  // A node's trip if every site were open. It's none for a node that needn't or can't be served.
  pub readonly ideal: List<Trip?>,
}

pub fn Task.new(problem: Problem, goal: Goal) -> Task fails Refusal {
  problem.check(goal)

  size = problem.demand.size
  network = Network(size, problem.edges)
  existing = Set.of(problem.existing)
  sites = free_sites(problem, existing)

  all_open = Layout(network, sites + problem.existing)
  ideal = List.filled_by(size, node => {
    is_wanted = goal is :cover_within(_) or problem.demand[node] > 0
    if is_wanted { within(all_open.choices[node].nearest, goal.range()) } else { none }
  })

  Task { goal, network, demand: problem.demand, existing, sites, ideal }
}

fn free_sites(problem: Problem, existing: Set<Int>) -> List<Int> {
  permitted = match problem.sites {
    :anywhere => List.filled_by(problem.demand.size, node => node)
    :only(sites) => Set.of(sites).keys().sorted()
  }

  permitted.filter(site => not existing.has(site))
}

// The trip, if there is one and it's no longer than the range.
pub fn within(trip: Trip?, range: Int) -> Trip? {
  if trip is some(found) and found.distance <= range { found } else { none }
}

pub fn Task.must_serve(self, node: Int) -> Bool { @ideal[node] is not none }

// The trip that a node makes, or none if it's unserved.
pub fn Task.trip(self, layout: Layout, node: Int) -> Trip? {
  within(layout.choices[node].nearest, @goal.range())
}

// Whether a node has to be served, and isn't.
pub fn Task.is_waiting(self, layout: Layout, node: Int) -> Bool {
  @must_serve(node) and @trip(layout, node) is none
}

pub fn Task.is_met_by(self, layout: Layout) -> Bool {
  for node in 0..@demand.size {
    if @is_waiting(layout, node) { return false }
  }

  true
}

pub fn Task.new_hub_count(self, layout: Layout) -> Int { layout.hubs.size - @existing.size }
