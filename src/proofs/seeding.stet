// Why farthest first opens just one hub in each piece of the network, until everyone is served,
// and why greedy covering never runs out of bids.

part of seeding

proof fn first_in_its_piece(task: Task, before: Layout, after: Layout, site: Int) {
  require task.goal is not :cover_within(_), task.allows(before)
  require every hub: Int { after.hubs.has(hub) == (hub == site or before.hubs.has(hub)) }
  claim if are_apart(task, before.hubs) and is_awaited(task, before, site) {
    are_apart(task, after.hubs)
  }

  edges = task.network.edges
  if not is_awaited(task, before, site) { return }
  node = range_list(0, task.ideal.size)
      .first_where(at => task.ideal[at]?.hub == site and before.choices[at].nearest is none)
    else 0

  // A hub that was connected to the site would have served that waiting node already.
  prove every hub in before.hubs {
    not is_connected(edges, hub, site) and not is_connected(edges, site, hub)
  } by {
    if is_connected(edges, site, hub) { way_back(edges, site, hub) }
    same_piece(edges, hub, site, node)
    if is_connected(edges, hub, node) { connected_is_served(before, task.network, hub, node) }
  }
}

proof fn all_sites_serve_all(task: Task, layout: Layout) {
  require task.allows(layout)
  claim task.serves_all(layout) or any site in task.sites { not layout.hubs.has(site) }

  choices_are_nearest(layout, task.network)
}
