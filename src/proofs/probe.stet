// Why a search visits each node at most once, and misses none that it should find.

part of probe

// Each distance that has been found is in the queue, or has been visited.
spec fn Probe.lists_all(self) -> Bool {
  every node, distance in @distances {
    visit = Visit { node, distance }
    distance == unvisited or @visits.has(visit) or @queue.items().has(visit)
  }
}

// How far the search has got.
spec fn Probe.radius(self) -> Int { @visits.last()?.distance else 0 }

// Nodes leave the queue nearest first, so the distance of one that has been visited is final.
spec fn Probe.is_searching(self, network: Network) -> Bool {
  queue = @queue.items()
  @distances.size == network.links.size
    and @lists_all()
    and are_visits_in(network, @visits)
    and is_heap(queue, is_nearer)
    and (every visit: Visit { queue.count_of(visit) <= 1 })
    and (every visit in @visits {
      @distances[visit.node] == visit.distance and visit.distance <= @radius()
    })
    and every visit in queue {
      is_in(network, visit)
        and visit.distance >= max(@radius(), @distances[visit.node])
        and not @visits.has(visit)
    }
}

// It has made no more visits, and has only found shorter distances.
spec fn Probe.follows(self, earlier: Probe) -> Bool {
  @visits == earlier.visits
    and @work_left() <= earlier.work_left()
    and @distances.size == earlier.distances.size
    and every node in 0..@distances.size { @distances[node] <= earlier.distances[node] }
}

// It falls with each visit that leaves the queue, since a new one is only queued if it's nearer.
spec fn Probe.work_left(self) -> Int { @distances.sum(distance => max(distance, 0)) + @queue.size }

// The search has nothing to learn from a route of this length to this node.
spec fn has_reached(
  distances: [Int],
  node: Int,
  distance: Int,
  limit: Int,
  matters: fn(Visit) -> Bool,
) -> Bool {
  0 <= node < distances.size
    and distance >= 0
    and (distance > limit or distances[node] <= distance or not matters(Visit { node, distance }))
}

spec fn have_spread(
  network: Network,
  distances: [Int],
  visits: [Visit],
  limit: Int,
  matters: fn(Visit) -> Bool,
) -> Bool {
  every visit in visits {
    0 <= visit.node < network.links.size and every link in network.links[visit.node] {
      has_reached(distances, link.to, visit.distance + link.length, limit, matters)
    }
  }
}

spec fn is_catchment(
  probe: Probe,
  network: Network,
  layout: Layout,
  site: Int,
  limit: Int,
) -> Bool {
  probe.is_ready(network.links.size)
    and layout.is_settled(network)
    and limit <= network.total_length
    and layout.choices.size == network.links.size
    and has_reached(probe.distances, site, 0, limit, visit => is_contender(layout, visit))
    and have_spread(
      network,
      probe.distances,
      probe.visits,
      limit,
      visit => is_contender(layout, visit),
    )
}

proof fn route_is_followed(
  probe: Probe,
  network: Network,
  layout: Layout,
  site: Int,
  limit: Int,
  node: Int,
  length: Int,
  hops: Int,
) {
  require is_catchment(probe, network, layout, site, limit)
  require has_route_of(network.edges, site, node, length, hops), length <= limit
  claim 0 <= node < probe.distances.size and length >= 0
  claim probe.distances[node] <= length
    or (layout.choices[node].nearest is some(trip) and trip.distance <= length)
  decreases max(hops, 0)

  choices_are_nearest(layout, network)
  if hops <= 0 { return }
  step = last_step(network.edges, site, node, length, hops)
  route_is_followed(probe, network, layout, site, limit, step.from, length - step.length, hops - 1)
  prove has_link(network.links, step.from, node, step.length)

  // If the search stopped at the node before, the hub that stopped it is near enough to this one.
  if layout.choices[step.from].nearest is some(trip) {
    longer_route(network.edges, trip.hub, step.from, node, trip.distance, step.length)
  }
}

proof fn search_misses_nobody(
  probe: Probe,
  network: Network,
  layout: Layout,
  site: Int,
  limit: Int,
) {
  require is_catchment(probe, network, layout, site, limit)
  claim misses_nobody(network, layout, site, limit, probe.visits)

  prove every node, choices in layout.choices {
    every length: Int {
      every hops: Hops {
        if length <= limit and has_route_of(network.edges, site, node, length, hops.count) {
          probe.distances[node] <= length
            or (choices.nearest is some(trip) and trip.distance <= length)
        }
      }
    }
  } by {
    route_is_followed(probe, network, layout, site, limit, node, length, hops.count)
  }
}
