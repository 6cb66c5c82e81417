// Who uses each hub, and what losing it would cost.

import ./layout { Trip }
import ./measures { are_nodes, demand_of, total_demand, trip_at }
import ./problem { Goal }
import ./task { Task, demand_at, reaches, under_ceiling, within_limit }

pub data Hub {
  node: Int,
  is_existing: Bool,
  // The nodes that it serves, in order, and their total demand.
  users: List<Int>,
  demand: Int,
  loss: Loss,
}

// What would happen if just this hub were lost, and its users went to their backups.
pub data Loss {
  // The users that have no backup, in order. They aren't counted in the two trips below.
  stranded: List<Int>,
  // How much farther the other users would go, as a sum of demand times distance.
  extra_trip: Int,
  // The worst trip in the whole network afterward, or 0 if nobody with demand would be served.
  worst_trip: Int,
  // The demand that's in range now, and then wouldn't be. It counts stranded users too.
  extra_missed: Int,
}

pub fn describe_hubs(task: Task, nodes: [Int], trips: [Trip?], backups: [Trip?]) -> List<Hub> {
  proved require are_choices(task, trips, backups)
  proved require nodes.all_distinct(node => node), every node in nodes { 0 <= node < trips.size }
  proved require every trip in trips {
    if trip is some(found) { nodes.has(found.hub) }
  }

  claim result.size == nodes.size and every at, hub in result {
    hub.node == nodes[at] and hub.is_existing == task.existing.has(hub.node)
  }

  claim every hub in result { hub.is_true_to(task.goal, task.demand, trips, backups) }

  users = users_by_node(trips)
  leaders = two_longest(task.demand, trips, nodes, users)
  nodes.map(node => Hub {
    node,
    is_existing: task.existing.has(node),
    users: users[node],
    demand: total_demand(task, users[node]),
    loss: loss_of(task, trips, backups, node, users[node], longest_elsewhere(leaders, node)),
  })
}

// `elsewhere` is the longest trip to any other hub.
fn loss_of(
  task: Task,
  trips: [Trip?],
  backups: [Trip?],
  hub: Int,
  users: [Int],
  elsewhere: Int,
) -> Loss {
  proved require are_choices(task, trips, backups)
  proved require users == users_of(trips, hub),
    is_longest_elsewhere(task.demand, trips, hub, elsewhere)
  claim result.is_true_to(task.goal, task.demand, trips, backups, hub)

  Loss {
    stranded: users.filter(user => backups[user] is none),
    extra_trip: extra_trip(task, trips, backups, users),
    worst_trip: max(longest_trip(task.demand, backups, users), elsewhere),
    extra_missed: extra_missed(task, trips, backups, hub, users),
  }
}

// The demand of the users that have this hub in range, and no backup in range.
fn extra_missed(task: Task, trips: [Trip?], backups: [Trip?], _hub: Int, users: [Int]) -> Int {
  proved require are_choices(task, trips, backups), users == users_of(trips, _hub)
  claim result == demand_of(task.demand, reliant_on(task.goal, trips, backups, _hub))

  reliant =
    users.filter(user => task.is_in_range(trips[user]) and not task.is_in_range(backups[user]))
  prove reliant == reliant_on(task.goal, trips, backups, _hub)
  total_demand(task, reliant)
}

// Whichever hub is lost, the longest trip to any other is to one of these two.
fn two_longest(demand: [Int], trips: [Trip?], hubs: [Int], users: [List<Int>]) -> List<Trip> {
  proved require trips.size == demand.size, are_users(users, trips)
  proved require hubs.all_distinct(hub => hub), every hub in hubs { 0 <= hub < trips.size }
  proved require every trip in trips {
    if trip is some(found) { hubs.has(found.hub) }
  }

  claim every lost: Int {
    is_longest_elsewhere(demand, trips, lost, longest_elsewhere(result, lost))
  }

  longest = hubs.map(hub => Trip { hub, distance: longest_trip(demand, trips, users[hub]) })
  prove every node in 0..trips.size {
    if demand_at(demand, node) > 0 and trip_at(trips, node) is some(trip) {
      any entry in longest { entry.hub == trip.hub and trip.distance <= entry.distance }
    }
  }

  ranked = longest.sorted_by(trip => trip.distance)
  prove ranked.all_distinct(trip => trip.hub)
  prove every lost: Int {
    every entry in ranked {
      entry.hub == lost or entry.distance <= longest_elsewhere(ranked.last_items(2), lost)
    }
  }

  ranked.last_items(2)
}

fn longest_elsewhere(leaders: [Trip], lost: Int) -> Int {
  leaders.last_where(trip => trip.hub != lost)?.distance else 0
}

// The longest of these nodes' trips that anyone makes, or 0 if there is none.
fn longest_trip(demand: [Int], trips: [Trip?], nodes: [Int]) -> Int {
  proved require trips.size == demand.size, every node in nodes { 0 <= node < trips.size }
  claim every node in nodes {
    if demand_at(demand, node) > 0 and trip_at(trips, node) is some(trip) {
      trip.distance <= result
    }
  }

  claim result == 0 or any node in nodes {
    demand_at(demand, node) > 0 and trip_at(trips, node)?.distance == result
  }

  nodes.filter(node => demand[node] > 0).filter_map(node => trips[node]?.distance).max() else 0
}

// How much farther these nodes would go to their backups. A stranded node makes no detour.
fn extra_trip(task: Task, trips: [Trip?], backups: [Trip?], nodes: [Int]) -> Int {
  proved require are_choices(task, trips, backups), are_nodes(task, nodes)
  claim result == nodes.sum(node => detour(task.demand, trips, backups, node))

  var total = 0
  for at, node in nodes {
    invariant 0 <= total <= nodes[..at].sum(done => task.ceiling(done))

    if trips[node] is some(usual) and backups[node] is some(longer) {
      proof within_limit(task, nodes[..at + 1])
      proof under_ceiling(task, node, longer.distance - usual.distance)
      total += task.demand[node] * (longer.distance - usual.distance)
    }
  }

  total
}

// Item n lists the nodes whose trips end at node n.
pub fn users_by_node(trips: [Trip?]) -> List<List<Int>> {
  proved require every trip in trips {
    if trip is some(found) { 0 <= found.hub < trips.size }
  }

  claim are_users(result, trips)

  var users = List.filled(trips.size, List<Int>())
  for node, trip in trips {
    invariant every hub in 0..users.size {
      users[hub] == range_list(0, node).filter(done => trip_at(trips, done)?.hub == hub)
    }

    if trip is some(found) { users[found.hub].push(node) }
  }

  users
}

pub spec fn Hub.is_true_to(
  self,
  goal: Goal,
  demand: [Int],
  trips: [Trip?],
  backups: [Trip?],
) -> Bool {
  @users == users_of(trips, @node)
    and @demand == @users.sum(user => demand_at(demand, user))
    and @loss.is_true_to(goal, demand, trips, backups, @node)
}

pub spec fn users_of(trips: [Trip?], hub: Int) -> [Int] {
  claim result.all_distinct(node => node) and every node in result { 0 <= node < trips.size }

  range_list(0, trips.size).filter(node => trip_at(trips, node)?.hub == hub)
}

pub spec fn Loss.is_true_to(
  self,
  goal: Goal,
  demand: [Int],
  trips: [Trip?],
  backups: [Trip?],
  lost: Int,
) -> Bool {
  users = users_of(trips, lost)
  @stranded == users.filter(user => trip_at(backups, user) is none)
    and @extra_trip == users.sum(user => detour(demand, trips, backups, user))
    and @extra_missed == demand_of(demand, reliant_on(goal, trips, backups, lost))
    and (every node in 0..trips.size {
      if demand_at(demand, node) > 0 and trip_without(trips, backups, lost, node) is some(trip) {
        trip.distance <= @worst_trip
      }
    })
    and (@worst_trip == 0 or any node in 0..trips.size {
      demand_at(demand, node) > 0
        and trip_without(trips, backups, lost, node)?.distance == @worst_trip
    })
}

// The users that have this hub in range, and no other.
pub spec fn reliant_on(goal: Goal, trips: [Trip?], backups: [Trip?], hub: Int) -> [Int] {
  opaque

  users_of(trips, hub).filter(user => {
    reaches(goal, trip_at(trips, user)) and not reaches(goal, trip_at(backups, user))
  })
}

// The trip that a node would make if one hub were lost.
pub spec fn trip_without(trips: [Trip?], backups: [Trip?], lost: Int, node: Int) -> Trip? {
  if trip_at(trips, node)?.hub == lost { trip_at(backups, node) } else { trip_at(trips, node) }
}

spec fn detour(demand: [Int], trips: [Trip?], backups: [Trip?], node: Int) -> Int {
  usual = trip_at(trips, node) else return 0
  longer = trip_at(backups, node) else return 0
  demand_at(demand, node) * (longer.distance - usual.distance)
}

// No distance is negative or too long, and a backup is no nearer than the trip.
pub spec fn are_choices(task: Task, trips: [Trip?], backups: [Trip?]) -> Bool {
  trips.size == task.demand.size and backups.size == trips.size and every node, trip in trips {
    if trip is some(usual) {
      farthest = backups[node]?.distance else usual.distance
      0 <= usual.distance <= farthest <= task.network.total_length
    }
  }
}

spec fn are_users(users: [List<Int>], trips: [Trip?]) -> Bool {
  users.size == trips.size and every hub in 0..users.size { users[hub] == users_of(trips, hub) }
}

spec fn is_longest_elsewhere(demand: [Int], trips: [Trip?], lost: Int, length: Int) -> Bool {
  (every node in 0..trips.size {
    if demand_at(demand, node) > 0 and trip_at(trips, node) is some(trip) and trip.hub != lost {
      trip.distance <= length
    }
  })
    and (length == 0 or any node in 0..trips.size {
      demand_at(demand, node) > 0
        and trip_at(trips, node) is some(trip)
        and trip.hub != lost
        and trip.distance == length
    })
}
