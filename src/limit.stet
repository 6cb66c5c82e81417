// Finishes a covering plan whose search has met its limit on swaps.

part proofs/limit

import ./history { History, descend_to, drops_came_first, has_history, is_history }
import ./layout { Layout }
import ./measures { objective }
import ./needs { has_none_spare, none_can_close }
import ./spares { close_spares, only_closed }
import ./swaps { Swap, is_sound, leads }
import ./task { Task, fewer_cost_no_more }

// Covering drops spare hubs by swaps, so a search that's cut short may still have some. They close
// as part of its last swap, or of the first layout if it made none.
pub fn finish_cover(
  task: Task,
  edit layout: Layout,
  edit swaps: List<Swap>,
  history: ProofOnly<History>,
) {
  proved require task.goal is :cover_within(_), is_sound(task, layout)
  proved require is_history(task, swaps, history.layouts, layout),
    descend_to(swaps, objective(task, layout))
  proved require drops_came_first(task, swaps, history.layouts)
  claim is_sound(task, layout) and has_none_spare(task, layout)
  claim if has_none_spare(task, old layout) { identical(layout, old layout) and swaps == old swaps }
  claim swaps.size == old swaps.size and layout.hubs.size <= old layout.hubs.size
  claim descend_to(swaps, objective(task, layout)) and has_history(task, swaps, layout)

  spare = close_spares(task, edit layout, :at_limit)
  if edit swaps.last() is some(last) {
    last.closed += spare
    last.after = objective(task, layout)
  }

  proof last_swap_grows(task, old swaps, swaps, history.layouts, old layout, layout, spare)
}
