// What a swap is, and the checks that one has to pass.
//
// The code in finders/ only proposes swaps. `try_swap` accepts one, after measuring the result. The
// only later change to a swap is in limit.stet, where the last one may close more hubs.

import ./layout { Layout }
import ./measures { cost, is_score, objective }
import ./needs { is_spare, spare_can_close, spares_can_wait }
import ./problem { Goal }
import ./spares { close_spares }
import ./task { Task, opening_adds_its_price }

// `before` and `after` are values of the objective.
pub data Swap { opened: Int?, closed: List<Int>, before: Int, after: Int }

// Makes the swap only if everyone is still served, any budget is kept, and the objective is
// strictly smaller. It also closes the hubs that this makes spare, unless they can wait.
pub fn try_swap(task: Task, edit layout: Layout, opened: Int?, closed: [Int]) -> Swap? {
  proved require task.allows(layout), if opened is some(site) { is_vacant(task, layout, site) }
  proved require closed.size > 0 or task.goal is :most_in_range(_, _)
  proved require every hub in closed { is_movable(task, layout, hub) }
  claim is_step(task, old layout, layout, result)
  claim if result is some(swap) {
    swap.improves(objective(task, old layout), objective(task, layout))
  }

  // Covering can always drop a spare hub, so the search never stops while it has one.
  spec is_drop = task.goal is :cover_within(_)
    and is_sound(task, old layout)
    and opened is none
    and closed.size == 1
    and is_spare(task, old layout, closed[0])
  claim if is_drop { result is not none }

  var trial = copy layout
  if opened is some(site) { trial.open(task.network, site) }
  for at, hub in closed {
    invariant every node: Int {
      trial.hubs.has(node)
        == (opened == node or (layout.hubs.has(node) and not closed[..at].has(node)))
    }

    invariant if at == 0 {
      trial.hubs.size <= layout.hubs.size + 1
    } else {
      trial.hubs.size <= layout.hubs.size
    }

    trial.close(task.network, hub)
  }

  prove if is_drop {
    task.serves_all(trial) and task.cost_of(trial.hubs) < task.cost_of(layout.hubs)
  } by {
    spare_can_close(task, layout, trial, closed[0])
    opening_adds_its_price(task, trial.hubs, layout.hubs, closed[0])
  }

  if not task.is_met_by(trial) { return none }
  spare = close_spares(task, edit trial, :mid_search)
  if opened is some(site) and spare.has(site) { return none }  // A swap's site has to stay open.
  if task.goal is :most_in_range(budget, _) and cost(task, trial) > budget { return none }
  before = objective(task, layout)
  after = objective(task, trial)
  if after >= before { return none }
  layout = trial
  Swap { opened, closed: closed + spare, before, after }
}

pub spec fn is_vacant(task: Task, layout: Layout, site: Int) -> Bool {
  task.sites.has(site) and not layout.hubs.has(site)
}

pub spec fn is_movable(task: Task, layout: Layout, hub: Int) -> Bool {
  layout.hubs.has(hub) and not task.existing.has(hub)
}

// What holds of the first layout, and after every swap.
pub spec fn is_sound(task: Task, layout: Layout) -> Bool {
  task.allows(layout)
    and task.serves_all(layout)
    and task.goal.affords(task.cost_of(layout.hubs))
    and spares_can_wait(task, layout)
}

// Either nothing changed, or the swap led to a layout that keeps the rules.
pub spec fn is_step(task: Task, before: Layout, after: Layout, swap: Swap?) -> Bool {
  made = swap else return identical(after, before)
  is_sound(task, after) and leads(made, task, before, after)
}

// The swap says just what changed between two layouts, and gives their objectives.
pub spec fn leads(swap: Swap, task: Task, before: Layout, after: Layout) -> Bool {
  swap.turns(task.goal, before.hubs, after.hubs)
    and is_score(task, before, swap.before)
    and is_score(task, after, swap.after)
}

// It opens a hub that was closed, closes hubs that were open, and leaves the rest alone. Only on a
// budget can that leave more hubs.
pub spec fn Swap.turns(self, goal: Goal, before: Set<Int>, after: Set<Int>) -> Bool {
  (if @opened is some(site) { not before.has(site) })
    and (every hub in @closed { before.has(hub) })
    and (every node: Int {
      after.has(node) == (@opened == node or (before.has(node) and not @closed.has(node)))
    })
    and (goal is :most_in_range(_, _) or after.size <= before.size)
}

pub spec fn Swap.improves(self, from: Int, to: Int) -> Bool {
  @before == from and @after == to and to < from
}
