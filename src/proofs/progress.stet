// The search as it runs without a limit, so that claims can say where a limit stops it. Only claims
// call these functions.

part of search

// All that the search carries from one step to the next, and the swap that its last step made.
data Progress { layout: Layout, probe: Probe, prospects: Prospects, resume_at: Int, swap: Swap? }

// This and `advanced` return optionals, which a proof takes to be none if a call doesn't return.
fn started(task: Task, first: Layout) -> Progress? {
  size = task.demand.size
  Progress {
    layout: first,
    probe: Probe(size),
    prospects: Prospects(size),
    resume_at: 0,
    swap: none,
  }
}

fn advanced(task: Task, from: Progress) -> Progress? {
  proved require can_advance(task, from)

  var layout = copy from.layout, probe = copy from.probe, prospects = copy from.prospects
  swap = next_swap(task, edit layout, edit probe, edit prospects, from.resume_at)
  Progress { layout, probe, prospects, resume_at: swap?.opened else from.resume_at, swap }
}

spec fn can_advance(task: Task, from: Progress) -> Bool {
  is_sound(task, from.layout)
    and from.probe.is_ready(task.demand.size)
    and from.prospects.are_for(task.demand.size)
}

spec fn progress(task: Task, first: Layout, steps: Int) -> Progress? {
  if steps <= 0 { return started(task, first) }
  from = try progress(task, first, steps - 1)
  if not can_advance(task, from) { return none }
  advanced(task, from)
}

// These are the search's first swaps.
spec fn has_made(task: Task, first: Layout, swaps: [Swap]) -> Bool {
  every at, swap in swaps { progress(task, first, at + 1)?.swap == swap }
}

// After this many swaps, it finds no other.
spec fn is_over(task: Task, first: Layout, steps: Int) -> Bool {
  progress(task, first, steps + 1) is some(next) and next.swap is none
}

// Either the search ran to its end, and these are its swaps and last layout, or it met the limit.
pub spec fn stops_at(
  task: Task,
  first: Layout,
  max_swaps: Int?,
  swaps: [Swap],
  last: Layout,
) -> Bool {
  (every at in 0..swaps.size { not is_over(task, first, at) })
    and if is_over(task, first, swaps.size) {
      has_made(task, first, swaps)
        and progress(task, first, swaps.size) is some(end)
        and identical(end.layout, last)
    } else {
      max_swaps == swaps.size
    }
}
