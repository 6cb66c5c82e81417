// Why the rules, which speak of a caller's problem, follow from what's known of a task's layouts.

part of rules

pub proof fn hubs_are_allowed(
  problem: Problem,
  goal: Goal,
  task: Task,
  layout: Layout,
  placement: Placement,
) {
  require task.is_for(problem, goal), task.allows(layout), describes(placement, task, layout)
  claim keeps_existing_hubs(problem, placement) and uses_permitted_sites(problem, placement)
  claim problem.cost_of(placement.hub_nodes()) == task.cost_of(layout.hubs)

  costs_agree(problem, goal, task, layout.hubs, placement.hub_nodes())
}

proof fn costs_agree(problem: Problem, goal: Goal, task: Task, hubs: Set<Int>, nodes: [Int]) {
  require task.is_for(problem, goal), every node: Int { nodes.has(node) == hubs.has(node) }
  claim problem.cost_of(nodes) == task.cost_of(hubs)
}

proof fn part_is_no_more(task: Task, nodes: [Int], node: Int) {
  require nodes.has(node)
  claim demand_at(task.demand, node) <= demand_of(task.demand, nodes)
}

pub proof fn hubs_are_needed(task: Task, layout: Layout, placement: Placement) {
  require task.allows(layout), has_none_spare(task, layout), describes(placement, task, layout)
  require every hub in placement.hubs {
    hub.is_true_to(task.goal, task.demand, placement.trips, placement.backups)
  }

  claim has_no_spare_hub(task.goal, placement)

  if task.goal is :shortest_worst(_) | :shortest_total(_) { return }
  prove every hub in placement.hubs {
    every node in 0..task.demand.size {
      if relies_on(task, layout, node, hub.node) {
        if task.goal is :cover_within(_) {
          hub.loss.stranded.size > 0
        } else {
          hub.loss.extra_missed > 0
        }
      }
    }
  } by {
    prove users_of(placement.trips, hub.node).has(node)
    prove reliant_on(task.goal, placement.trips, placement.backups, hub.node).has(node)
    prove if task.goal is :cover_within(_) { hub.loss.stranded.has(node) }
    part_is_no_more(task, reliant_on(task.goal, placement.trips, placement.backups, hub.node), node)
  }
}

pub proof fn trips_are_nearest(
  problem: Problem,
  goal: Goal,
  task: Task,
  layout: Layout,
  placement: Placement,
) {
  require task.is_for(problem, goal),
    layout.is_settled(task.network),
    describes(placement, task, layout)
  claim assigns_nearest(problem, goal, placement)
  claim foresees_losses(problem, goal, placement)

  choices_are_nearest(layout, task.network)
  prove every node: Int { placement.hub_nodes().has(node) == layout.hubs.has(node) }
}

spec fn stage_of(task: Task, layout: Layout) -> Stage {
  Stage { hubs: layout.hubs, trips: task.trips(layout) }
}

proof fn stage_keeps_rules(problem: Problem, goal: Goal, task: Task, layout: Layout) {
  require task.is_for(problem, goal), is_sound(task, layout)
  claim stage_of(task, layout).keeps_rules(problem, goal)
  claim problem.cost_of(layout.hubs.keys()) == task.cost_of(layout.hubs)

  choices_are_nearest(layout, task.network)
  costs_agree(problem, goal, task, layout.hubs, layout.hubs.keys())
}

proof fn name_replay(problem: Problem, goal: Goal, placement: Placement, replay: Replay) {
  require is_replay(problem, goal, placement, replay.stages)
  claim has_true_swaps(problem, goal, placement)
}

pub proof fn swaps_are_true(
  problem: Problem,
  goal: Goal,
  task: Task,
  last: Layout,
  placement: Placement,
) {
  require task.is_for(problem, goal), has_history(task, placement.swaps, last)
  require every node: Int { last.hubs.has(node) == placement.has_hub(node) }
  claim has_true_swaps(problem, goal, placement)

  prove every history: History {
    if is_history(task, placement.swaps, history.layouts, last) {
      has_true_swaps(problem, goal, placement)
    }
  } by {
    prove every layout in history.layouts {
      stage_of(task, layout).keeps_rules(problem, goal)
        and problem.cost_of(layout.hubs.keys()) == task.cost_of(layout.hubs)
    } by {
      stage_keeps_rules(problem, goal, task, layout)
    }

    name_replay(problem, goal, placement, Replay {
      stages: history.layouts.map(layout => stage_of(task, layout)),
    })
  }
}

proof fn serving_reaches_all(problem: Problem, goal: Goal, task: Task, layout: Layout) {
  require task.is_for(problem, goal), task.allows(layout), task.serves_all(layout)
  claim reach_all(problem, goal, layout.hubs)

  // The hub that reaches a node is its nearest one.
  prove every node, choices in layout.choices {
    if choices.nearest is some(trip) { is_connected(problem.edges, trip.hub, node) }
  }
}

// The hub that takes this one's place among some others.
spec fn stand_in(task: Task, others: Set<Int>, hub: Int) -> Int {
  if task.existing.has(hub) { return hub }
  others.keys().first_where(other => is_connected(task.network.edges, other, hub)) else hub
}

proof fn has_stand_in(problem: Problem, goal: Goal, task: Task, others: Set<Int>, hub: Int) {
  require task.is_for(problem, goal), reach_all(problem, goal, others)
  require task.existing.has(hub) or has_customer(task, hub)
  claim others.has(stand_in(task, others, hub))
  claim is_connected(problem.edges, stand_in(task, others, hub), hub)

  edges = problem.edges
  empty_route(edges, hub)
  route_connects(edges, hub, hub, 0)
  if task.existing.has(hub) { return }
  node = range_list(0, task.ideal.size)
      .first_where(at => task.ideal[at] is not none and is_connected(edges, hub, at))
    else 0
  prove task.ideal[node] is not none and is_connected(edges, hub, node)
  prove not problem.is_out_of_reach(goal, node)
  prove every other in others {
    is_connected(edges, other, hub) == is_connected(edges, other, node)
  } by {
    same_piece(edges, other, hub, node)
  }
}

// No two hubs that are apart can share a stand-in, so there are at least as many of those.
proof fn no_fewer_will_do(
  problem: Problem,
  goal: Goal,
  task: Task,
  hubs: Set<Int>,
  others: Set<Int>,
) {
  require task.is_for(problem, goal), are_apart(task, hubs), reach_all(problem, goal, others)
  claim others.size >= hubs.size

  edges = problem.edges
  prove every hub in hubs {
    others.has(stand_in(task, others, hub))
      and is_connected(edges, stand_in(task, others, hub), hub)
  } by {
    has_stand_in(problem, goal, task, others, hub)
  }

  prove every a in hubs {
    every b in hubs {
      if stand_in(task, others, a) == stand_in(task, others, b) { a == b }
    }
  } by {
    shared = stand_in(task, others, a)
    same_piece(edges, b, shared, a)
  }

  pigeonhole(hubs.keys(), hub => stand_in(task, others, hub), others.keys())
}

pub proof fn refusal_is_just(problem: Problem, goal: Goal, task: Task) {
  require task.is_for(problem, goal)
  claim every needed: Int {
    if takes(task, needed) { is_fewest(problem, goal, needed) }
  }

  prove every needed: Int {
    every layout: Layout {
      if is_sparse(task, layout, needed) { is_fewest(problem, goal, needed) }
    }
  } by {
    serving_reaches_all(problem, goal, task, layout)
    prove every others: Set<Int> {
      if reach_all(problem, goal, others) { others.size >= layout.hubs.size }
    } by {
      no_fewer_will_do(problem, goal, task, layout.hubs, others)
    }
  }
}
