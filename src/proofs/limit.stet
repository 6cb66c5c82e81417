// Why the swaps are still true after the last one has taken in the spare hubs.

part of limit

// The site that a swap opened isn't among the spare hubs. If it were, fewer hubs would have done
// before the swap, which would then have been a drop.
proof fn site_stays_open(
  task: Task,
  swap: Swap,
  before: Layout,
  middle: Layout,
  after: Layout,
  spare: [Int],
) {
  require task.goal is :cover_within(_), is_sound(task, before), is_sound(task, after)
  require leads(swap, task, before, middle),
    swap.after < swap.before,
    only_closed(middle, after, spare)
  require swap.opened is none or has_none_spare(task, before)
  claim if swap.opened is some(site) { not spare.has(site) }

  if swap.opened is some(site) and spare.has(site) {
    none_can_close(task, before, after)
    fewer_cost_no_more(task, before.hubs, middle.hubs)
  }
}

proof fn last_swap_grows(
  task: Task,
  made: [Swap],
  swaps: [Swap],
  layouts: [Layout],
  middle: Layout,
  after: Layout,
  spare: [Int],
) {
  require task.goal is :cover_within(_), is_sound(task, after), only_closed(middle, after, spare)
  require is_history(task, made, layouts, middle), drops_came_first(task, made, layouts)
  require descend_to(made, task.cost_of(middle.hubs)), swaps.size == made.size
  require every at, swap in swaps {
    if at + 1 < swaps.size {
      swap == made[at]
    } else {
      swap.opened == made[at].opened
        and swap.before == made[at].before
        and swap.closed == made[at].closed + spare
        and swap.after == task.cost_of(after.hubs)
    }
  }

  claim descend_to(swaps, task.cost_of(after.hubs)) and has_history(task, swaps, after)

  if made.size > 0 {
    last = made.size - 1
    site_stays_open(task, made[last], layouts[last], middle, after, spare)
  }

  history = History { layouts: layouts[..made.size] + [after] }
  prove is_history(task, swaps, history.layouts, after)
}
