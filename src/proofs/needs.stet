// Why closing a spare hub leaves everyone served.

part of needs

pub proof fn spare_can_close(task: Task, before: Layout, after: Layout, hub: Int) {
  require task.allows(before), task.serves_all(before), after.is_settled(task.network)
  require is_spare(task, before, hub), task.goal is :cover_within(_) | :most_in_range(_, _)
  require every node: Int {
    after.hubs.has(node) == (node != hub and before.hubs.has(node))
  }

  claim task.serves_all(after)

  choices_are_nearest(before, task.network)
  choices_are_nearest(after, task.network)
  prove every node in 0..task.demand.size { not relies_on(task, before, node, hub) }
}
