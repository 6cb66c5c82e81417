// What claims say of a search's swaps, taken together.

import ./layout { Layout }
import ./needs { has_none_spare }
import ./swaps { Swap, is_sound, leads }
import ./task { Task }

pub spec data History { layouts: List<Layout> }

pub spec fn has_history(task: Task, swaps: [Swap], last: Layout) -> Bool {
  any history: History { is_history(task, swaps, history.layouts, last) }
}

// These are the layouts before and after each swap, and all of them keep the rules.
pub spec fn is_history(task: Task, swaps: [Swap], layouts: [Layout], last: Layout) -> Bool {
  layouts.size == swaps.size + 1
    and identical(layouts[swaps.size], last)
    and (every layout in layouts { is_sound(task, layout) })
    and every at, swap in swaps { leads(swap, task, layouts[at], layouts[at + 1]) }
}

// Covering only opens a site when it has no hub to drop.
pub spec fn drops_came_first(task: Task, swaps: [Swap], layouts: [Layout]) -> Bool {
  every at, swap in swaps {
    if task.goal is :cover_within(_) and swap.opened is not none {
      at < layouts.size and has_none_spare(task, layouts[at])
    }
  }
}

// Each swap lowers the objective from where the one before left it, and the last leaves it at
// `end`.
pub spec fn descend_to(swaps: [Swap], end: Int) -> Bool {
  every at, swap in swaps {
    swap.after < swap.before
      and swap.after == if at + 1 < swaps.size { swaps[at + 1].before } else { end }
  }
}
