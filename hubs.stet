// Chooses the nodes of a network that should host a service, so that the worst or the total trip is
// short, so that everyone is within a given distance, or so that a budget puts the most demand in
// range.

pub module

must not panic

import ./src/layout
import ./src/measures
import ./src/problem
import ./src/report
import ./src/rules
import ./src/seeding
import ./src/spending
import ./src/swaps
import ./src/task { Task }
import ./src/usage

pub type Edge = problem.Edge
pub type Sites = problem.Sites
pub type Problem = problem.Problem
pub type Goal = problem.Goal
pub type Refusal = problem.Refusal

pub type Placement = report.Placement
pub type Hub = usage.Hub
pub type Loss = usage.Loss
pub type Trip = layout.Trip
pub type Worst = measures.Worst
pub type Swap = swaps.Swap

// Chooses sites for new hubs. The same problem and goal always give the same placement.
pub fn place(problem: Problem, goal: Goal) -> Placement fails Refusal {
  claim never panics
  claim terminates

  // A placement keeps the rules, and all that it reports is true.
  claim if succeeds { rules.assigns_nearest(problem, goal, result) }
  claim if succeeds { rules.keeps_existing_hubs(problem, result) }
  claim if succeeds { rules.uses_permitted_sites(problem, result) }
  claim if succeeds { rules.keeps_to_count(problem, goal, result) }
  claim if succeeds { rules.keeps_to_budget(problem, goal, result) }
  claim if succeeds { rules.has_no_spare_hub(goal, result) }
  claim if succeeds { rules.serves_all_in_reach(problem, goal, result.trips) }
  claim if succeeds { rules.has_true_figures(problem, goal, result) }
  claim if succeeds { rules.has_true_hubs(problem, goal, result) }
  claim if succeeds { rules.foresees_losses(problem, goal, result) }
  claim if succeeds { swaps.descend_to(result.swaps, result.objective) }
  claim if succeeds { rules.has_true_swaps(problem, goal, result) }

  // A problem is refused just when it has to be, and for a true reason.
  claim if not problem.is_valid(goal) { fails refusal and problem.deserves(goal, refusal) }
  claim if problem.is_valid(goal) {
    succeeds or (fails :too_few_hubs(needed) and rules.is_too_few(problem, goal, needed))
  }

  task = Task(problem, goal)
  proof rules.refusal_is_just(problem, goal, task)
  var layout = match goal {
    :shortest_worst(count) | :shortest_total(count) => seeding.farthest_first(task, count)
    :cover_within(_) => seeding.greedy_cover(task)
    :most_in_range(budget, _) => spending.greedy_spend(task, budget)
  }

  accepted = swaps.improve(task, edit layout)
  placement = report.describe(task, layout, accepted)
  proof rules.hubs_are_allowed(problem, goal, task, layout, placement)
  proof rules.hubs_are_needed(task, layout, placement)
  proof rules.trips_are_nearest(problem, goal, task, layout, placement)
  proof rules.swaps_are_true(problem, goal, task, layout, placement)
  placement
}
