// Why no shortest route is longer than all the edges together.
//
// Take the nodes within some distance of the start, and add up the edges between them. Follow a
// route hop by hop. Each hop either ends at one of those nodes, or brings a new edge into the sum.
// So the distance never has to grow past the sum.

part of routes

spec fn is_within(edges: [Edge], from: Int, to: Int, limit: Int) -> Bool {
  opaque

  any route: Route {
    route.length <= limit and has_route_of(edges, from, to, route.length, route.hops)
  }
}

// An edge's length if both of its ends are within the limit, and otherwise 0.
spec fn inner_length(edges: [Edge], from: Int, limit: Int, edge: Edge) -> Int {
  is_inside = is_within(edges, from, edge.from, limit) and is_within(edges, from, edge.to, limit)
  if is_inside { edge.length } else { 0 }
}

spec fn enclosed(edges: [Edge], from: Int, limit: Int) -> Int {
  edges.sum(edge => inner_length(edges, from, limit, edge))
}

// How far the limit has to grow to take in all of a route.
spec fn radius(edges: [Edge], from: Int, to: Int, length: Int, hops: Int) -> Int {
  decreases max(hops, 0)

  if hops <= 0 { return 0 }
  step = last_step(edges, from, to, length, hops)
  limit = radius(edges, from, step.from, length - step.length, hops - 1)
  if is_within(edges, from, to, limit) { limit } else { limit + step.length }
}

proof fn name_near_route(edges: [Edge], from: Int, to: Int, limit: Int, route: Route) {
  require route.length <= limit, has_route_of(edges, from, to, route.length, route.hops)
  claim is_within(edges, from, to, limit)
}

proof fn within_one_more_hop(edges: [Edge], from: Int, to: Int, limit: Int, step: Step) {
  require is_within(edges, from, step.from, limit), joins(edges, step.from, to, step.length)
  claim is_within(edges, from, to, limit + step.length)

  prove every route: Route {
    if route.length <= limit and has_route_of(edges, from, step.from, route.length, route.hops) {
      is_within(edges, from, to, limit + step.length)
    }
  } by {
    one_more_hop(edges, from, step.from, to, route, step.length)
    longer = Route { length: route.length + step.length, hops: max(route.hops, 0) + 1 }
    name_near_route(edges, from, to, limit + step.length, longer)
  }
}

proof fn new_edge_is_enclosed(edges: [Edge], from: Int, to: Int, limit: Int, step: Step) {
  require has_no_negative(edges), joins(edges, step.from, to, step.length)
  require is_within(edges, from, step.from, limit), not is_within(edges, from, to, limit)
  claim enclosed(edges, from, limit + step.length) >= enclosed(edges, from, limit) + step.length

  within_one_more_hop(edges, from, to, limit, step)
}

proof fn radius_is_enclosed(edges: [Edge], from: Int, to: Int, length: Int, hops: Int) {
  require has_no_negative(edges), has_route_of(edges, from, to, length, hops)

  spec limit = radius(edges, from, to, length, hops)
  claim is_within(edges, from, to, limit) and limit <= enclosed(edges, from, limit)

  decreases max(hops, 0)

  if hops <= 0 { return }
  step = last_step(edges, from, to, length, hops)
  radius_is_enclosed(edges, from, step.from, length - step.length, hops - 1)
  before = radius(edges, from, step.from, length - step.length, hops - 1)
  if is_within(edges, from, to, before) { return }
  within_one_more_hop(edges, from, to, before, step)
  new_edge_is_enclosed(edges, from, to, before, step)
}

pub proof fn has_short_route(edges: [Edge], from: Int, to: Int, length: Int, hops: Int) {
  require has_no_negative(edges), has_route_of(edges, from, to, length, hops)
  claim any route: Route {
    route.length <= length_of(edges) and has_route_of(edges, from, to, route.length, route.hops)
  }

  radius_is_enclosed(edges, from, to, length, hops)
}

spec fn has_no_negative(edges: [Edge]) -> Bool {
  every edge in edges { edge.length >= 0 }
}
