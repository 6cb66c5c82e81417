// Chooses the nodes of a network that should host a service, so that the worst or the total trip is
// short, so that everyone is within a given distance, or so that a budget puts the most demand in
// range.

pub module

must not panic

import ./src/history
import ./src/layout
import ./src/measures
import ./src/problem
import ./src/report
import ./src/rules
import ./src/search
import ./src/seeding
import ./src/spending
import ./src/swaps
import ./src/task { Task }
import ./src/usage

pub type Edge = problem.Edge
pub type Sites = problem.Sites
pub type Problem = problem.Problem
pub type Goal = problem.Goal
pub type Refusal = problem.Refusal

pub type Placement = report.Placement
pub type Hub = usage.Hub
pub type Loss = usage.Loss
pub type Trip = layout.Trip
pub type Worst = measures.Worst
pub type Swap = swaps.Swap

// Chooses sites for new hubs. The same arguments always give the same placement.
//
// The search runs until no swap helps, or until it has made `max_swaps`, for a rough plan sooner.
pub fn place(problem: Problem, goal: Goal, max_swaps: Int? = none) -> Placement fails Refusal {
  claim never panics
  claim terminates

  // A placement keeps the rules, and all that it reports is true.
  claim if succeeds { rules.assigns_nearest(problem, goal, result) }
  claim if succeeds { rules.keeps_existing_hubs(problem, result) }
  claim if succeeds { rules.uses_permitted_sites(problem, result) }
  claim if succeeds { rules.keeps_to_count(problem, goal, result) }
  claim if succeeds { rules.keeps_to_budget(problem, goal, result) }
  claim if succeeds { rules.has_no_spare_hub(goal, result) }
  claim if succeeds { rules.serves_all_in_reach(problem, goal, result.trips) }
  claim if succeeds { rules.has_true_figures(problem, goal, result) }
  claim if succeeds { rules.has_true_hubs(problem, goal, result) }
  claim if succeeds { rules.foresees_losses(problem, goal, result) }
  claim if succeeds { history.descend_to(result.swaps, result.objective) }
  claim if succeeds { rules.has_true_swaps(problem, goal, result) }
  claim if succeeds and max_swaps is some(limit) { result.swaps.size <= limit }

  // A call is refused just when it has to be, and for a true reason.
  claim if max_swaps is some(limit) and limit < 0 {
    fails :negative_swap_limit
  } else if not problem.is_valid(goal) {
    fails refusal and problem.deserves(goal, refusal)
  } else {
    succeeds or (fails :too_few_hubs(needed) and rules.is_too_few(problem, goal, needed))
  }

  if max_swaps is some(limit) and limit < 0 { fail :negative_swap_limit }
  task = Task(problem, goal)
  proof rules.refusal_is_just(problem, goal, task)
  var layout = match goal {
    :shortest_worst(count) | :shortest_total(count) => seeding.farthest_first(task, count)
    :cover_within(_) => seeding.greedy_cover(task)
    :most_in_range(budget, _) => spending.greedy_spend(task, budget)
  }

  accepted = search.improve(task, edit layout, max_swaps)
  placement = report.describe(task, layout, accepted)
  proof rules.hubs_are_allowed(problem, goal, task, layout, placement)
  proof rules.hubs_are_needed(task, layout, placement)
  proof rules.trips_are_nearest(problem, goal, task, layout, placement)
  proof rules.swaps_are_true(problem, goal, task, layout, placement)
  placement
}

// If the call without a limit makes no more swaps than the limit, both give the same placement.
pub proof fn high_limit_changes_nothing(problem: Problem, goal: Goal, limit: Int) {
  claim if place(problem, goal) returns full and full.swaps.size <= limit {
    place(problem, goal, limit) == full
  }
}
