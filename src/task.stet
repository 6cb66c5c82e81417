// A problem that has been checked, with what every stage of the search needs to know about it.

part proofs/task

import ./layout { Layout, Trip, choices_are_nearest }
import ./network { Network }
import ./problem { Goal, Problem, Refusal, max_cost, max_travel }
import ./routes { has_route }
import ./skipping/zones { Zones }

pub type Task {
  pub readonly goal: Goal,
  pub readonly network: Network,
  pub readonly demand: List<Int>,
  pub readonly existing: Set<Int>,
  // What a hub costs at each node, which is nothing where one exists.
  pub readonly prices: List<Int>,
  // The permitted sites that have no existing hub, in order.
  pub readonly sites: List<Int>,
  // A node's trip if every site were open. It's none for a node that needn't or can't be served.
  pub readonly ideal: List<Trip?>,
  // The zones for the goal's range.
  pub readonly zones: Zones,
}
  claim @network.links.size == @demand.size and @ideal.size == @demand.size
  claim @zones.numbers.size == @demand.size
  claim every site in @sites { not @existing.has(site) }
  claim every site in @sites { 0 <= site < @demand.size }
  claim every hub in @existing { 0 <= hub < @demand.size }
  claim every amount in @demand { amount >= 0 }
  claim @demand.sum() <= max_travel and @demand.sum() * @network.total_length <= max_travel
  claim @prices.size == @demand.size and @prices.sum() <= max_cost
  claim every price in @prices { price >= 0 }
  claim every hub in @existing { @prices[hub] == 0 }
  claim if @goal is :most_in_range(budget, _) {
    budget >= 0 and every best in @ideal { best is none }
  }
  claim every node, best in @ideal {
    if best is some(trip) {
      (@sites.has(trip.hub) or @existing.has(trip.hub))
        and has_route(@network.edges, trip.hub, node, trip.distance)
        and @goal.allows(trip.distance)
        and trip.distance <= @network.total_length
    }
  }

pub fn Task.new(problem: Problem, goal: Goal) -> Task fails Refusal {
  claim succeeds == problem.is_valid(goal)
  claim if fails refusal { problem.deserves(goal, refusal) }
  claim if succeeds { result.is_for(problem, goal) }

  problem.check(goal)

  size = problem.demand.size
  network = Network(size, problem.edges)
  existing = Set.of(problem.existing)
  sites = free_sites(problem, existing)

  all_open = Layout(network, sites + problem.existing)
  proof choices_are_nearest(all_open, network)
  ideal = List.filled_by(size, node => {
    is_wanted = match goal {
      :shortest_worst(_) | :shortest_total(_) => problem.demand[node] > 0
      :cover_within(_) => true
      :most_in_range(_, _) => false
    }

    if is_wanted { within(all_open.choices[node].nearest, goal.cutoff()) } else { none }
  })

  prices = prices_of(problem)
  zones = Zones(network, goal.range())
  Task { goal, network, demand: problem.demand, existing, prices, sites, ideal, zones: zones }
}

fn prices_of(problem: Problem) -> List<Int> {
  proved require problem.has_valid_prices(),
    every hub in problem.existing { 0 <= hub < problem.demand.size }
  claim result.size == problem.demand.size and result.sum() <= max_cost
  claim every node, price in result { price == problem.price_at(node) and price >= 0 }

  var prices = problem.prices else List.filled(problem.demand.size, 1)
  for hub in problem.existing { prices[hub] = 0 }
  prices
}

fn free_sites(problem: Problem, existing: Set<Int>) -> List<Int> {
  claim every node: Int {
    result.has(node) == (problem.permits(node) and not existing.has(node))
  }

  permitted = match problem.sites {
    :anywhere => List.filled_by(problem.demand.size, node => node)
    :only(sites) => Set.of(sites).keys().sorted()
  }

  permitted.filter(site => not existing.has(site))
}

// The trip, if there is one and it's no longer than this.
pub fn within(trip: Trip?, longest: Int) -> Trip? {
  if trip is some(found) and found.distance <= longest { found } else { none }
}

pub fn Task.must_serve(self, node: Int) -> Bool {
  require 0 <= node < @ideal.size

  @ideal[node] is not none
}

// The sites from `first` on and then round again. Starting over after each swap would keep trying
// the sites that have just failed.
pub fn Task.sites_from(self, first: Int) -> List<Int> {
  claim every site in result { @sites.has(site) }

  at = @sites.partition_point(site => site < first)
  @sites[at..] + @sites[..at]
}

pub fn Task.zone_of(self, node: Int) -> Int {
  require 0 <= node < @demand.size
  claim 0 <= result < @zones.count

  @zones.numbers[node]
}

// The trip that a node makes, or none if it's unserved.
pub fn Task.trip(self, layout: Layout, node: Int) -> Trip? {
  require 0 <= node < layout.choices.size

  within(layout.choices[node].nearest, @goal.cutoff())
}

pub fn Task.is_in_range(self, trip: Trip?) -> Bool {
  claim result == reaches(@goal, trip)

  within(trip, @goal.range()) is not none
}

// Whether a node has to be served, and isn't.
pub fn Task.is_waiting(self, layout: Layout, node: Int) -> Bool {
  require 0 <= node < @ideal.size, node < layout.choices.size

  @must_serve(node) and @trip(layout, node) is none
}

pub fn Task.is_met_by(self, layout: Layout) -> Bool {
  proved require layout.choices.size == @demand.size
  claim result == @serves_all(layout)

  for node in 0..@demand.size {
    if @is_waiting(layout, node) { return false }
  }

  true
}

pub fn Task.new_hub_count(self, layout: Layout) -> Int { layout.hubs.size - @existing.size }

pub spec fn Task.is_for(self, problem: Problem, goal: Goal) -> Bool {
  @goal == goal
    and @network.edges == problem.edges
    and @demand == problem.demand
    and (every node: Int { @existing.has(node) == problem.existing.has(node) })
    and @existing.size == problem.existing_count()
    and (every node, price in @prices { price == problem.price_at(node) })
    and (every site in @sites { problem.permits(site) })
    and every node, best in @ideal {
      if best is none {
        if problem.counts(goal, node) { problem.is_out_of_reach(goal, node) }
      } else {
        problem.counts(goal, node)
      }
    }
}

// The layout has all the existing hubs, and its others are on permitted sites.
pub spec fn Task.allows(self, layout: Layout) -> Bool {
  layout.is_settled(@network)
    and (every hub in @existing { layout.hubs.has(hub) })
    and every hub in layout.hubs { @existing.has(hub) or @sites.has(hub) }
}

pub spec fn Task.serves_all(self, layout: Layout) -> Bool { @serves_first(layout, @ideal.size) }

// None of the first `count` nodes is waiting.
pub spec fn Task.serves_first(self, layout: Layout, count: Int) -> Bool {
  every node, best in @ideal {
    if node < count and best is not none {
      node < layout.choices.size
        and layout.choices[node].nearest is some(trip)
        and @goal.allows(trip.distance)
    }
  }
}

pub spec fn Task.allowed(self, trip: Trip?) -> Trip? {
  if trip is some(found) and @goal.allows(found.distance) { trip } else { none }
}

pub spec fn Task.trips(self, layout: Layout) -> [Trip?] {
  layout.choices.map(choices => @allowed(choices.nearest))
}

pub spec fn Task.cost_of(self, hubs: Set<Int>) -> Int {
  range_list(0, @prices.size).sum(node => if hubs.has(node) { @price_at(node) } else { 0 })
}

pub spec fn Task.price_at(self, node: Int) -> Int { @prices.get(node) else 0 }

// There is a trip, and it's in range.
pub spec fn reaches(goal: Goal, trip: Trip?) -> Bool {
  trip is some(found) and goal.reaches(found.distance)
}

pub spec fn demand_at(demand: [Int], node: Int) -> Int { demand.get(node) else 0 }
