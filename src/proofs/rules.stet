// Why the rules, which speak of a caller's problem, follow from what's known of a task's layouts.

part of rules

pub proof fn hubs_are_allowed(
  problem: Problem,
  goal: Goal,
  task: Task,
  layout: Layout,
  placement: Placement,
) {
  require task.is_for(problem, goal), task.allows(layout), describes(placement, task, layout)
  claim keeps_existing_hubs(problem, placement) and uses_permitted_sites(problem, placement)
}

pub proof fn trips_are_nearest(
  problem: Problem,
  goal: Goal,
  task: Task,
  layout: Layout,
  placement: Placement,
) {
  require task.is_for(problem, goal),
    layout.is_settled(task.network),
    describes(placement, task, layout)
  claim assigns_nearest(problem, goal, placement)
  claim foresees_losses(problem, goal, placement)

  choices_are_nearest(layout, task.network)
  prove every node: Int { placement.hub_nodes().has(node) == layout.hubs.has(node) }
}

spec fn stage_of(task: Task, layout: Layout) -> Stage {
  Stage { hubs: layout.hubs, trips: task.trips(layout) }
}

proof fn stage_keeps_rules(problem: Problem, goal: Goal, task: Task, layout: Layout) {
  require task.is_for(problem, goal), task.allows(layout), task.serves_all(layout)
  claim stage_of(task, layout).keeps_rules(problem, goal)

  choices_are_nearest(layout, task.network)
}

proof fn name_replay(problem: Problem, goal: Goal, placement: Placement, replay: Replay) {
  require is_replay(problem, goal, placement, replay.stages)
  claim has_true_swaps(problem, goal, placement)
}

pub proof fn swaps_are_true(
  problem: Problem,
  goal: Goal,
  task: Task,
  last: Layout,
  placement: Placement,
) {
  require task.is_for(problem, goal), has_history(task, placement.swaps, last)
  require every node: Int { last.hubs.has(node) == placement.has_hub(node) }
  claim has_true_swaps(problem, goal, placement)

  prove every history: History {
    if is_history(task, placement.swaps, history.layouts, last) {
      has_true_swaps(problem, goal, placement)
    }
  } by {
    prove every layout in history.layouts { stage_of(task, layout).keeps_rules(problem, goal) } by {
      stage_keeps_rules(problem, goal, task, layout)
    }

    name_replay(problem, goal, placement, Replay {
      stages: history.layouts.map(layout => stage_of(task, layout)),
    })
  }
}
