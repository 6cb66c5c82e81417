// Why closing a spare hub leaves everyone served, and closing any other doesn't.

part of needs

pub proof fn spare_can_close(task: Task, before: Layout, after: Layout, hub: Int) {
  require task.allows(before), task.serves_all(before), after.is_settled(task.network)
  require is_spare(task, before, hub), task.goal is :cover_within(_) | :most_in_range(_, _)
  require every node: Int {
    after.hubs.has(node) == (node != hub and before.hubs.has(node))
  }

  claim task.serves_all(after)

  choices_are_nearest(before, task.network)
  choices_are_nearest(after, task.network)
  prove every node in 0..task.demand.size { not relies_on(task, before, node, hub) }
}

pub proof fn none_can_close(task: Task, before: Layout, after: Layout) {
  require task.goal is :cover_within(_), task.allows(before), has_none_spare(task, before)
  require task.allows(after),
    task.serves_all(after),
    every hub in after.hubs { before.hubs.has(hub) }
  claim every hub in before.hubs { after.hubs.has(hub) }

  choices_are_nearest(before, task.network)
  choices_are_nearest(after, task.network)
  prove every hub in before.hubs {
    every node in 0..task.demand.size {
      if relies_on(task, before, node, hub) { after.hubs.has(hub) }
    }
  }
}
