// Splits a network into zones, so that no trip that's in range goes from one zone to another.
// What a site could do is then limited by what its own zone has.
//
// A piece of the network is all that's connected, and a zone is all that's connected by edges that
// are no longer than the range. So a piece may have many zones, or just one if there's no range.

import ../network { Network }

pub type Zones {
  pub readonly count: Size,
  // For each node, the number of its zone.
  pub readonly numbers: List<Int>,
}
  claim every number in @numbers { 0 <= number < @count }

pub fn Zones.new(network: Network, range: Int) -> Zones {
  claim result.numbers.size == network.links.size

  size = network.links.size
  var numbers = List.filled(size, 0), count = 0
  var is_found = List.filled(size, false), stack = List<Int>()
  for start in 0..size {
    invariant if count == 0 { start == 0 and not is_found.has(true) }
    invariant every number in numbers { 0 <= number < max(count, 1) }

    if is_found[start] { continue }
    is_found[start] = true
    stack.push(start)
    while stack.pop() is some(node) {
      invariant every number in numbers { 0 <= number <= count }
      decreases stack.size + is_found.count(found => not found)

      numbers[node] = count
      spec work = stack.size + is_found.count(found => not found)
      for link in network.links[node] {
        invariant stack.size + is_found.count(found => not found) == work

        if link.length > range or is_found[link.to] { continue }
        is_found[link.to] = true
        stack.push(link.to)
      }
    }

    count += 1
  }

  Zones { count, numbers }
}
