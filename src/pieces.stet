// Splits a network into pieces, so that no trip that's in range goes from one piece to another.
// What a site could do is then limited by what its own piece has.

import ./network { Network }

pub type Pieces {
  pub readonly count: Size,
  // For each node, the number of its piece.
  pub readonly numbers: List<Int>,
}
  claim every number in @numbers { 0 <= number < @count }

// An edge that's longer than the range joins nothing.
pub fn Pieces.new(network: Network, range: Int) -> Pieces {
  claim result.numbers.size == network.links.size

  size = network.links.size
  var numbers = List.filled(size, 0), count = 0
  var is_found = List.filled(size, false), stack = List<Int>()
  for start in 0..size {
    if is_found[start] { continue }
    is_found[start] = true
    stack.push(start)
    while stack.pop() is some(node) {
      decreases stack.size + is_found.count(found => not found)

      numbers[node] = count
      for link in network.links[node] {
        if link.length > range or is_found[link.to] { continue }
        is_found[link.to] = true
        stack.push(link.to)
      }
    }

    count += 1
  }

  Pieces { count, numbers }
}
