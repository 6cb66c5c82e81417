// Improves a layout by swaps, until none that it knows of would help, or it has made as many as it
// may.

part proofs/progress

import ./finders/budget { miss_less }
import ./finders/cover { lower_cost }
import ./finders/total { shorten_total }
import ./finders/worst { shorten_worst }
import ./history { History, descend_to, drops_came_first, has_history, is_history }
import ./layout { Layout }
import ./limit { finish_cover }
import ./measures { objective }
import ./needs { has_none_spare }
import ./probe { Probe }
import ./skipping/prospects { Prospects }
import ./swaps { Swap, is_sound, is_step }
import ./task { Task }

// Returns the swaps that it made, in order.
pub fn improve(task: Task, edit layout: Layout, max_swaps: Int? = none) -> List<Swap> {
  proved require is_sound(task, layout), if max_swaps is some(limit) { limit >= 0 }
  claim if max_swaps is some(limit) { result.size <= limit }
  claim is_sound(task, layout) and has_none_spare(task, layout)
  claim task.goal is :most_in_range(_, _) or layout.hubs.size <= old layout.hubs.size
  claim descend_to(result, objective(task, layout))
  claim has_history(task, result, layout)
  claim stops_at(task, old layout, max_swaps, result, layout)

  var swaps = List<Swap>(), probe = Probe(task.demand.size), resume_at = 0
  var prospects = Prospects(task.demand.size)
  spec var layouts: [Layout] = [layout]
  while max_swaps != swaps.size {
    // The layout keeps the rules after every swap, and not just after the last.
    invariant is_sound(task, layout)
    invariant is_history(task, swaps, layouts, layout)

    // Each swap starts from the objective that the one before it left.
    invariant descend_to(swaps, objective(task, layout))
    invariant if max_swaps is some(limit) { swaps.size <= limit }
    invariant drops_came_first(task, swaps, layouts)

    // So far, it has done just what a search without a limit would.
    invariant has_made(task, old layout, swaps)
    invariant progress(task, old layout, swaps.size) is some(now)
      and identical(now.layout, layout)
      and identical(now.probe, probe)
      and identical(now.prospects, prospects)
      and now.resume_at == resume_at
    decreases objective(task, layout)

    swap = next_swap(task, edit layout, edit probe, edit prospects, resume_at) else return swaps
    resume_at = swap.opened else resume_at
    swaps.push(swap)
    spec layouts = layouts + [layout]
  }

  if task.goal is :cover_within(_) {
    finish_cover(task, edit layout, edit swaps, proof_only(History { layouts }))
  }

  swaps
}

// Makes a swap that helps, if it can find one. It doesn't know of any limit.
fn next_swap(
  task: Task,
  edit layout: Layout,
  edit probe: Probe,
  edit prospects: Prospects,
  resume_at: Int,
) -> Swap? {
  proved require is_sound(task, layout), probe.is_ready(task.demand.size)
  proved require prospects.are_for(task.demand.size)
  claim probe.is_ready(task.demand.size) and prospects.are_for(task.demand.size)
  claim is_step(task, old layout, layout, result)
  claim if result is some(swap) {
    swap.improves(objective(task, old layout), objective(task, layout))
  } else {
    has_none_spare(task, layout)
  }

  claim if task.goal is :cover_within(_) and result?.opened is not none {
    has_none_spare(task, old layout)
  }

  claim task.goal is :most_in_range(_, _) or layout.hubs.size <= old layout.hubs.size

  match task.goal {
    :shortest_worst(_) => shorten_worst(task, edit layout, edit probe)
    :shortest_total(_) => {
      prospects.update(task, layout)
      shorten_total(task, edit layout, edit probe, prospects, resume_at)
    }
    :cover_within(_) => lower_cost(task, edit layout, edit probe, resume_at)
    :most_in_range(budget, _) => miss_less(task, edit layout, edit probe, budget, resume_at)
  }
}
