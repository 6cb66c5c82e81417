// Plans first-aid posts for a valley, in each of the four ways. There's a post at the harbor
// already, and nothing can be built at the pass or on the island.

import hubs { Edge, Hub, Placement, Problem }

table Place | people: Int | can_build: Bool | price: Int {
  harbor    | 900         | true            | 60
  market    | 1200        | true            | 90
  mill      | 300         | true            | 30
  bridge    | 150         | true            | 70
  abbey     | 700         | true            | 20
  pass      | 0           | false           | 0
  quarry    | 80          | true            | 25
  lodge     | 40          | true            | 15
  island    | 25          | false           | 0
}

fn road(from: Place, to: Place, minutes: Int) -> Edge {
  Edge { from: Int(from), to: Int(to), length: minutes }
}

fn valley() -> Problem {
  Problem {
    demand: Place.all.map(place => place.people),
    edges: [
      road(:harbor, :market, 9),
      road(:harbor, :island, 25),
      road(:market, :mill, 7),
      road(:market, :bridge, 12),
      road(:mill, :bridge, 8),
      road(:bridge, :abbey, 6),
      road(:bridge, :pass, 14),
      road(:pass, :quarry, 9),
      road(:pass, :lodge, 16),
    ],
    sites: :only(Place.all.filter(place => place.can_build).map(place => Int(place))),
    existing: [Int(Place.harbor)],
    prices: Place.all.map(place => place.price),
  }
}

fn name(node: Int) -> Text { Place.all[node].name }

fn names(nodes: [Int]) -> Text { nodes.map(name).join(", ") }

fn print_hub(hub: Hub) {
  Console.print("  {name(hub.node)} serves {names(hub.users)}")
  if hub.loss.stranded.is_empty() {
    Console.print("    without it, the worst trip is {hub.loss.worst_trip} minutes")
  } else {
    Console.print("    without it, nothing reaches {names(hub.loss.stranded)}")
  }

  if hub.loss.extra_missed > 0 {
    Console.print("    {hub.loss.extra_missed} people have no other post in range")
  }
}

fn print_plan(title: Str, placement: Placement) {
  Console.print("{title}: build at {names(placement.new_sites())}")
  Console.print("  cost: {placement.cost}")
  for hub in placement.hubs { print_hub(hub) }
  if placement.worst is some(worst) {
    Console.print("  worst off: {name(worst.node)}, at {worst.distance} minutes")
  }

  if not placement.missed.is_empty() { Console.print("  missed: {names(placement.missed)}") }
  unserved = placement.unserved()
  if not unserved.is_empty() { Console.print("  out of reach: {names(unserved)}") }
}

fn main() {
  print_plan("Shortest total", hubs.place(valley(), :shortest_total(2)))
  print_plan("Shortest worst trip", hubs.place(valley(), :shortest_worst(2)))
  print_plan(
    "Most within 8 minutes, for 60",
    hubs.place(valley(), :most_in_range(budget: 60, range: 8)),
  )
  print_plan("Within 15 minutes", hubs.place(valley(), :cover_within(15)))
}
