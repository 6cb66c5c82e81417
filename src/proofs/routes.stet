// How routes are built, joined and reversed.

part of routes

pub spec data Step { from: Int, length: Int }

// The edge by which a route arrives. Each induction on a route's hops starts with this.
pub spec fn last_step(edges: [Edge], from: Int, to: Int, length: Int, hops: Int) -> Step {
  opaque

  claim if hops > 0 and has_route_of(edges, from, to, length, hops) {
    joins(edges, result.from, to, result.length)
      and has_route_of(edges, from, result.from, length - result.length, hops - 1)
  }

  if edges.first_where(
    last => last.to == to and has_route_of(edges, from, last.from, length - last.length, hops - 1)
  ) is some(last) {
    Step { from: last.from, length: last.length }
  } else if edges.first_where(
    last => last.from == to and has_route_of(edges, from, last.to, length - last.length, hops - 1)
  ) is some(last) {
    Step { from: last.to, length: last.length }
  } else {
    Step { from, length }
  }
}

proof fn name_hops(edges: [Edge], from: Int, to: Int, length: Int, hops: Hops) {
  require has_route_of(edges, from, to, length, hops.count)
  claim has_route(edges, from, to, length)
}

proof fn name_route(edges: [Edge], from: Int, to: Int, route: Route) {
  require has_route_of(edges, from, to, route.length, route.hops)
  claim is_connected(edges, from, to)
}

pub proof fn empty_route(edges: [Edge], node: Int) { claim has_route(edges, node, node, 0) }

proof fn one_more_hop(edges: [Edge], from: Int, via: Int, to: Int, route: Route, step: Int) {
  require has_route_of(edges, from, via, route.length, route.hops), joins(edges, via, to, step)
  claim has_route_of(edges, from, to, route.length + step, max(route.hops, 0) + 1)
}

pub proof fn longer_route(edges: [Edge], from: Int, via: Int, to: Int, length: Int, step: Int) {
  require has_route(edges, from, via, length), joins(edges, via, to, step)
  claim has_route(edges, from, to, length + step)

  prove every hops: Hops {
    if has_route_of(edges, from, via, length, hops.count) {
      has_route(edges, from, to, length + step)
    }
  } by {
    one_more_hop(edges, from, via, to, Route { length, hops: hops.count }, step)
    name_hops(edges, from, to, length + step, Hops { count: max(hops.count, 0) + 1 })
  }
}

pub proof fn route_connects(edges: [Edge], from: Int, to: Int, length: Int) {
  require has_route(edges, from, to, length)
  claim is_connected(edges, from, to)
}

proof fn edge_connects(edges: [Edge], from: Int, via: Int, to: Int, step: Int) {
  require is_connected(edges, from, via), joins(edges, via, to, step)
  claim is_connected(edges, from, to)

  prove every route: Route {
    if has_route_of(edges, from, via, route.length, route.hops) { is_connected(edges, from, to) }
  } by {
    one_more_hop(edges, from, via, to, route, step)
    name_route(edges, from, to, Route { length: route.length + step, hops: max(route.hops, 0) + 1 })
  }
}

proof fn ends_are_alike(edges: [Edge], node: Int, from: Int, to: Int, length: Int, hops: Int) {
  require has_route_of(edges, from, to, length, hops)
  claim is_connected(edges, node, from) == is_connected(edges, node, to)
  decreases max(hops, 0)

  if hops <= 0 { return }
  step = last_step(edges, from, to, length, hops)
  ends_are_alike(edges, node, from, step.from, length - step.length, hops - 1)

  // The last edge can be crossed in either direction.
  if is_connected(edges, node, step.from) { edge_connects(edges, node, step.from, to, step.length) }
  if is_connected(edges, node, to) { edge_connects(edges, node, to, step.from, step.length) }
}

// Whatever is connected to one of two connected nodes is connected to the other.
pub proof fn same_piece(edges: [Edge], node: Int, a: Int, b: Int) {
  require is_connected(edges, a, b)
  claim is_connected(edges, node, a) == is_connected(edges, node, b)

  prove every route: Route {
    if has_route_of(edges, a, b, route.length, route.hops) {
      is_connected(edges, node, a) == is_connected(edges, node, b)
    }
  } by {
    ends_are_alike(edges, node, a, b, route.length, route.hops)
  }
}

pub proof fn way_back(edges: [Edge], from: Int, to: Int) {
  require is_connected(edges, from, to)
  claim is_connected(edges, to, from)

  same_piece(edges, to, from, to)
}
