// Improves a layout by swaps, until none that it knows of would help, or it has made as many as it
// may.
//
// A forecast only proposes a swap. `try_swap` alone makes one, after measuring the result.

part proofs/progress, proofs/swaps

import ./finders/budget { miss_less }
import ./finders/cover { lower_cost }
import ./finders/total { shorten_total }
import ./finders/worst { shorten_worst }
import ./layout { Layout }
import ./measures { cost, is_score, objective }
import ./needs { has_none_spare, is_spare, none_can_close, spare_can_close, spares_can_wait }
import ./probe { Probe }
import ./problem { Goal }
import ./skipping/prospects { Prospects }
import ./spares { close_spares, only_closed }
import ./task { Task, fewer_cost_no_more, opening_adds_its_price }

// `before` and `after` are values of the objective.
pub data Swap { opened: Int?, closed: List<Int>, before: Int, after: Int }

// Returns the swaps that it made, in order.
pub fn improve(task: Task, edit layout: Layout, max_swaps: Int? = none) -> List<Swap> {
  proved require is_sound(task, layout), if max_swaps is some(limit) { limit >= 0 }
  claim if max_swaps is some(limit) { result.size <= limit }
  claim is_sound(task, layout) and has_none_spare(task, layout)
  claim task.goal is :most_in_range(_, _) or layout.hubs.size <= old layout.hubs.size
  claim descend_to(result, objective(task, layout))
  claim has_history(task, result, layout)
  claim stops_at(task, old layout, max_swaps, result, layout)

  var swaps = List<Swap>(), probe = Probe(task.demand.size), resume_at = 0
  var prospects = Prospects(task.demand.size)
  spec var layouts: [Layout] = [layout]
  while max_swaps != swaps.size {
    // The layout keeps the rules after every swap, and not just after the last.
    invariant is_sound(task, layout)
    invariant is_history(task, swaps, layouts, layout)

    // Each swap starts from the objective that the one before it left.
    invariant descend_to(swaps, objective(task, layout))
    invariant if max_swaps is some(limit) { swaps.size <= limit }
    invariant drops_came_first(task, swaps, layouts)

    // So far, it has done just what a search without a limit would.
    invariant has_made(task, old layout, swaps)
    invariant progress(task, old layout, swaps.size) is some(now)
      and identical(now.layout, layout)
      and identical(now.probe, probe)
      and identical(now.prospects, prospects)
      and now.resume_at == resume_at
    decreases objective(task, layout)

    swap = next_swap(task, edit layout, edit probe, edit prospects, resume_at) else return swaps
    resume_at = swap.opened else resume_at
    swaps.push(swap)
    spec layouts = layouts + [layout]
  }

  if task.goal is :cover_within(_) {
    finish_cover(task, edit layout, edit swaps, proof_only(History { layouts }))
  }

  swaps
}

// Makes a swap that helps, if it can find one. It doesn't know of any limit.
fn next_swap(
  task: Task,
  edit layout: Layout,
  edit probe: Probe,
  edit prospects: Prospects,
  resume_at: Int,
) -> Swap? {
  proved require is_sound(task, layout), probe.is_ready(task.demand.size)
  proved require prospects.are_for(task.demand.size)
  claim probe.is_ready(task.demand.size) and prospects.are_for(task.demand.size)
  claim is_step(task, old layout, layout, result)
  claim if result is some(swap) {
    swap.improves(objective(task, old layout), objective(task, layout))
  } else {
    has_none_spare(task, layout)
  }

  claim if task.goal is :cover_within(_) and result?.opened is not none {
    has_none_spare(task, old layout)
  }

  claim task.goal is :most_in_range(_, _) or layout.hubs.size <= old layout.hubs.size

  match task.goal {
    :shortest_worst(_) => shorten_worst(task, edit layout, edit probe)
    :shortest_total(_) => {
      prospects.update(task, layout)
      shorten_total(task, edit layout, edit probe, prospects, resume_at)
    }
    :cover_within(_) => lower_cost(task, edit layout, edit probe, resume_at)
    :most_in_range(budget, _) => miss_less(task, edit layout, edit probe, budget, resume_at)
  }
}

// Covering drops spare hubs by swaps, so a search that's cut short may still have some. They close
// as part of its last swap, or of the first layout if it made none.
fn finish_cover(
  task: Task,
  edit layout: Layout,
  edit swaps: List<Swap>,
  history: ProofOnly<History>,
) {
  proved require task.goal is :cover_within(_), is_sound(task, layout)
  proved require is_history(task, swaps, history.layouts, layout),
    descend_to(swaps, objective(task, layout))
  proved require drops_came_first(task, swaps, history.layouts)
  claim is_sound(task, layout) and has_none_spare(task, layout)
  claim if has_none_spare(task, old layout) { identical(layout, old layout) and swaps == old swaps }
  claim swaps.size == old swaps.size and layout.hubs.size <= old layout.hubs.size
  claim descend_to(swaps, objective(task, layout)) and has_history(task, swaps, layout)

  spare = close_spares(task, edit layout, :at_limit)
  if edit swaps.last() is some(last) {
    last.closed += spare
    last.after = objective(task, layout)
  }

  proof last_swap_grows(task, old swaps, swaps, history.layouts, old layout, layout, spare)
}

// Makes the swap only if everyone is still served, any budget is kept, and the objective is
// strictly smaller. It also closes the hubs that this makes spare, unless they can wait.
pub fn try_swap(task: Task, edit layout: Layout, opened: Int?, closed: [Int]) -> Swap? {
  proved require task.allows(layout), if opened is some(site) { is_vacant(task, layout, site) }
  proved require closed.size > 0 or task.goal is :most_in_range(_, _)
  proved require every hub in closed { is_movable(task, layout, hub) }
  claim is_step(task, old layout, layout, result)
  claim if result is some(swap) {
    swap.improves(objective(task, old layout), objective(task, layout))
  }

  // Covering can always drop a spare hub, so the search never stops while it has one.
  spec is_drop = task.goal is :cover_within(_)
    and is_sound(task, old layout)
    and opened is none
    and closed.size == 1
    and is_spare(task, old layout, closed[0])
  claim if is_drop { result is not none }

  var trial = copy layout
  if opened is some(site) { trial.open(task.network, site) }
  for at, hub in closed {
    invariant every node: Int {
      trial.hubs.has(node)
        == (opened == node or (layout.hubs.has(node) and not closed[..at].has(node)))
    }

    invariant if at == 0 {
      trial.hubs.size <= layout.hubs.size + 1
    } else {
      trial.hubs.size <= layout.hubs.size
    }

    trial.close(task.network, hub)
  }

  prove if is_drop {
    task.serves_all(trial) and task.cost_of(trial.hubs) < task.cost_of(layout.hubs)
  } by {
    spare_can_close(task, layout, trial, closed[0])
    opening_adds_its_price(task, trial.hubs, layout.hubs, closed[0])
  }

  if not task.is_met_by(trial) { return none }
  spare = close_spares(task, edit trial, :mid_search)
  if opened is some(site) and spare.has(site) { return none }  // A swap's site has to stay open.
  if task.goal is :most_in_range(budget, _) and cost(task, trial) > budget { return none }
  before = objective(task, layout)
  after = objective(task, trial)
  if after >= before { return none }
  layout = trial
  Swap { opened, closed: closed + spare, before, after }
}

pub spec fn is_vacant(task: Task, layout: Layout, site: Int) -> Bool {
  task.sites.has(site) and not layout.hubs.has(site)
}

pub spec fn is_movable(task: Task, layout: Layout, hub: Int) -> Bool {
  layout.hubs.has(hub) and not task.existing.has(hub)
}

// What holds of the first layout, and after every swap.
pub spec fn is_sound(task: Task, layout: Layout) -> Bool {
  task.allows(layout)
    and task.serves_all(layout)
    and task.goal.affords(task.cost_of(layout.hubs))
    and spares_can_wait(task, layout)
}

// Either nothing changed, or the swap led to a layout that keeps the rules.
pub spec fn is_step(task: Task, before: Layout, after: Layout, swap: Swap?) -> Bool {
  made = swap else return identical(after, before)
  is_sound(task, after) and leads(made, task, before, after)
}

// The swap says just what changed between two layouts, and gives their objectives.
pub spec fn leads(swap: Swap, task: Task, before: Layout, after: Layout) -> Bool {
  swap.turns(task.goal, before.hubs, after.hubs)
    and is_score(task, before, swap.before)
    and is_score(task, after, swap.after)
}

// It opens a hub that was closed, closes hubs that were open, and leaves the rest alone. Only on a
// budget can that leave more hubs.
pub spec fn Swap.turns(self, goal: Goal, before: Set<Int>, after: Set<Int>) -> Bool {
  (if @opened is some(site) { not before.has(site) })
    and (every hub in @closed { before.has(hub) })
    and (every node: Int {
      after.has(node) == (@opened == node or (before.has(node) and not @closed.has(node)))
    })
    and (goal is :most_in_range(_, _) or after.size <= before.size)
}

pub spec data History { layouts: List<Layout> }

pub spec fn has_history(task: Task, swaps: [Swap], last: Layout) -> Bool {
  any history: History { is_history(task, swaps, history.layouts, last) }
}

// These are the layouts before and after each swap, and all of them keep the rules.
pub spec fn is_history(task: Task, swaps: [Swap], layouts: [Layout], last: Layout) -> Bool {
  layouts.size == swaps.size + 1
    and identical(layouts[swaps.size], last)
    and (every layout in layouts { is_sound(task, layout) })
    and every at, swap in swaps { leads(swap, task, layouts[at], layouts[at + 1]) }
}

// Covering only opens a site when it has no hub to drop.
spec fn drops_came_first(task: Task, swaps: [Swap], layouts: [Layout]) -> Bool {
  every at, swap in swaps {
    if task.goal is :cover_within(_) and swap.opened is not none {
      at < layouts.size and has_none_spare(task, layouts[at])
    }
  }
}

pub spec fn Swap.improves(self, from: Int, to: Int) -> Bool {
  @before == from and @after == to and to < from
}

// Each swap lowers the objective from where the one before left it, and the last leaves it at
// `end`.
pub spec fn descend_to(swaps: [Swap], end: Int) -> Bool {
  every at, swap in swaps {
    swap.after < swap.before
      and swap.after == if at + 1 < swaps.size { swaps[at + 1].before } else { end }
  }
}
