// What `place` promises, in terms of only what a caller passes in and gets back.

part proofs/rules

import ./history { History, has_history, is_history }
import ./layout { Layout, Trip, choices_are_nearest }
import ./measures { demand_of, is_objective, is_worst, missed_by, travel }
import ./needs { has_none_spare, relies_on }
import ./routes { empty_route, has_route, is_connected, route_connects, same_piece, way_back }
import ./seeding { are_apart, has_customer, is_sparse, takes }
import ./problem { Goal, Problem }
import ./report { Placement, are_in_order, describes }
import ./swaps { Swap, is_sound }
import ./task { Task, demand_at }
import ./usage { reliant_on, trip_without, users_of }

pub spec fn keeps_existing_hubs(problem: Problem, placement: Placement) -> Bool {
  every node in problem.existing { placement.has_hub(node) }
}

pub spec fn uses_permitted_sites(problem: Problem, placement: Placement) -> Bool {
  every hub in placement.hubs {
    problem.may_have_hub(hub.node) and hub.is_existing == problem.existing.has(hub.node)
  }
}

pub spec fn keeps_to_count(problem: Problem, goal: Goal, placement: Placement) -> Bool {
  match goal {
    :shortest_worst(count) | :shortest_total(count) =>
      placement.hubs.size <= problem.existing_count() + count
    :cover_within(_) | :most_in_range(_, _) => true
  }
}

pub spec fn keeps_to_budget(problem: Problem, goal: Goal, placement: Placement) -> Bool {
  goal.affords(problem.cost_of(placement.hub_nodes()))
}

// Each new hub is needed. The losses that this goes by are true, by `has_true_hubs`.
pub spec fn has_no_spare_hub(goal: Goal, placement: Placement) -> Bool {
  every hub in placement.hubs {
    hub.is_existing or match goal {
      :shortest_worst(_) | :shortest_total(_) => true
      :cover_within(_) => hub.loss.stranded.size > 0
      :most_in_range(_, _) => hub.loss.extra_missed > 0
    }
  }
}

// Each node's trip is to its nearest hub, and its backup is to the nearest of the others.
pub spec fn assigns_nearest(problem: Problem, goal: Goal, placement: Placement) -> Bool {
  placement.trips.size == problem.demand.size
    and placement.backups.size == problem.demand.size
    and every node, trip in placement.trips {
      is_nearest(problem, goal, placement.hub_nodes(), node, trip, none)
        and is_nearest(
          problem,
          goal,
          placement.hub_nodes(),
          node,
          placement.backups[node],
          trip?.hub,
        )
    }
}

// The trip follows a real route to a hub in range, no route to any hub is shorter, and no lower hub
// is as near. If there's no trip, no hub is in range. One hub may be left out of this.
pub spec fn is_nearest(
  problem: Problem,
  goal: Goal,
  hubs: [Int],
  node: Int,
  trip: Trip?,
  left_out: Int?,
) -> Bool {
  is_real = if trip is some(found) {
    hubs.has(found.hub)
      and left_out != found.hub
      and has_route(problem.edges, found.hub, node, found.distance)
      and goal.allows(found.distance)
  } else {
    true
  }

  is_real and every hub in hubs {
    every length: Int {
      if left_out != hub and has_route(problem.edges, hub, node, length) {
        if trip is some(found) { found.is_as_good_as(hub, length) } else { not goal.allows(length) }
      }
    }
  }
}

// A node that counts is unserved only if no permitted site or existing hub is in range.
pub spec fn serves_all_in_reach(problem: Problem, goal: Goal, trips: [Trip?]) -> Bool {
  every node, trip in trips {
    if trip is none and problem.counts(goal, node) { problem.is_out_of_reach(goal, node) }
  }
}

pub spec fn has_true_figures(problem: Problem, goal: Goal, placement: Placement) -> Bool {
  is_worst(problem.demand, placement.trips, problem.demand.size, placement.worst)
    and placement.total_trip == travel(problem.demand, placement.trips, problem.demand.size)
    and placement.missed == missed_by(goal, problem.demand, placement.trips)
    and placement.cost == problem.cost_of(placement.hub_nodes())
    and placement.objective == placement.figure_for(goal, problem.demand)
}

// Each hub is listed once, and its users, their demand and its loss follow from the trips.
pub spec fn has_true_hubs(problem: Problem, goal: Goal, placement: Placement) -> Bool {
  are_in_order(placement.hubs) and every hub in placement.hubs {
    hub.is_true_to(goal, problem.demand, placement.trips, placement.backups)
  }
}

// The trips that a hub's loss is worked out from are the ones that people would really make, since
// each goes to the nearest of the hubs that would be left.
pub spec fn foresees_losses(problem: Problem, goal: Goal, placement: Placement) -> Bool {
  every lost in placement.hubs {
    every node in 0..problem.demand.size {
      trip = trip_without(placement.trips, placement.backups, lost.node, node)
      is_nearest(problem, goal, placement.hub_nodes(), node, trip, lost.node)
    }
  }
}

// The hubs that were open at some point in the search, and each node's trip at that point.
pub spec data Stage { hubs: Set<Int>, trips: List<Trip?> }

pub spec data Replay { stages: List<Stage> }

// The swaps can be replayed. They end at the placement's hubs, so undoing them one at a time gives
// the only hubs that each stage could have.
pub spec fn has_true_swaps(problem: Problem, goal: Goal, placement: Placement) -> Bool {
  any replay: Replay { is_replay(problem, goal, placement, replay.stages) }
}

spec fn is_replay(problem: Problem, goal: Goal, placement: Placement, stages: [Stage]) -> Bool {
  stages.size == placement.swaps.size + 1
    and (every node: Int {
      stages[stages.size - 1].hubs.has(node) == placement.has_hub(node)
    })
    and (every stage in stages { stage.keeps_rules(problem, goal) })
    and every at, swap in placement.swaps {
      swap.turns(goal, stages[at].hubs, stages[at + 1].hubs)
        and stages[at].has_objective(problem, goal, swap.before)
        and stages[at + 1].has_objective(problem, goal, swap.after)
    }
}

// The existing hubs are open, the others are on permitted sites and within any budget, and everyone
// who has to be served is.
spec fn Stage.keeps_rules(self, problem: Problem, goal: Goal) -> Bool {
  (every hub in problem.existing { @hubs.has(hub) })
    and (every hub in @hubs { problem.may_have_hub(hub) })
    and goal.affords(problem.cost_of(@hubs.keys()))
    and @trips.size == problem.demand.size
    and (every node, trip in @trips { is_nearest(problem, goal, @hubs.keys(), node, trip, none) })
    and serves_all_in_reach(problem, goal, @trips)
}

spec fn Stage.has_objective(self, problem: Problem, goal: Goal, value: Int) -> Bool {
  is_objective(goal, problem.demand, @trips, problem.cost_of(@hubs.keys()), value)
}

// The goal asks for fewer new hubs than it takes to serve everyone in reach, which is `needed`.
pub spec fn is_too_few(problem: Problem, goal: Goal, needed: Int) -> Bool {
  match goal {
    :shortest_worst(count) | :shortest_total(count) =>
      count < needed and is_fewest(problem, goal, needed)
    :cover_within(_) | :most_in_range(_, _) => false
  }
}

// Everyone in reach can be served with `needed` new hubs, and can't with fewer, wherever they go.
pub spec fn is_fewest(problem: Problem, goal: Goal, needed: Int) -> Bool {
  size = problem.existing_count() + needed
  (any hubs: Set<Int> {
    hubs.size == size
      and reach_all(problem, goal, hubs)
      and every hub in hubs { problem.may_have_hub(hub) }
  })
    and every hubs: Set<Int> {
      if reach_all(problem, goal, hubs) { hubs.size >= size }
    }
}

// These include the existing hubs, and one is connected to each node that counts and is in reach.
spec fn reach_all(problem: Problem, goal: Goal, hubs: Set<Int>) -> Bool {
  (every hub in problem.existing { hubs.has(hub) }) and every node in 0..problem.demand.size {
    if problem.counts(goal, node) and not problem.is_out_of_reach(goal, node) {
      any hub in hubs { is_connected(problem.edges, hub, node) }
    }
  }
}
