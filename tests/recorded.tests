// Checks that the answers to many drawn problems are the ones that were recorded.

import hubs { Goal, Problem, place }
import ./samples { countryside, lane, patchwork, tangle }

fn add_to_hash(edit hash: Int, text: Str) {
  for byte in text.bytes { hash = (hash * 257 + byte) % 1_000_000_007 }
}

// It covers each whole placement or refusal, with no limit on swaps and with a limit of 0.
fn hash_of_answers(goal: Goal) -> Int {
  limits: List<Int?> = [none, 0]
  var hash = 0
  for seed in 0..400 {
    for max_swaps in limits {
      answer = "{place(patchwork(seed), goal, max_swaps)}" catch refusal { "{refusal}" }
      add_to_hash(edit hash, answer)
    }
  }

  hash
}

// These were recorded from a search that tried every site.
test hash_of_answers {
  :shortest_worst(0)      => 830_207_504
  :shortest_worst(2)      => 789_983_576
  :shortest_worst(5)      => 265_621_383
  :shortest_total(0)      => 309_650_601
  :shortest_total(2)      => 520_646_543
  :shortest_total(5)      => 330_077_516
  :cover_within(2)        => 170_338_519
  :cover_within(9)        => 357_580_671
  :cover_within(25)       => 740_879_238
  :cover_within(1000)     => 370_506_178
  :most_in_range(0, 9)    => 793_534_148
  :most_in_range(1, 1000) => 709_238_636
  :most_in_range(3, 25)   => 117_938_295
  :most_in_range(6, 2)    => 456_477_830
  :most_in_range(9, 9)    => 390_592_632
}

fn choices(problem: Problem, goal: Goal) -> Text {
  placement = place(problem, goal) catch refusal { return "{refusal}" }
  swaps = placement.swaps.map(swap => "{swap.opened else -1} {swap.closed} {swap.after}")
  "{placement.new_sites()} {placement.objective} {swaps}"
}

// It covers the sites and the swaps, for problems that have no prices.
fn hash_of_unpriced_choices(goal: Goal) -> Int {
  problems = List.filled_by(200, tangle)
    + List.filled_by(10, seed => countryside(seed, 20))
    + List.filled_by(10, seed => lane(seed, 300, gaps: 0))

  var hash = 0
  for problem in problems { add_to_hash(edit hash, choices(problem, goal)) }
  hash
}

// These were recorded from a search that knew nothing of prices.
test hash_of_unpriced_choices {
  :shortest_worst(4)  => 735_500_602
  :shortest_total(4)  => 521_234_073
  :cover_within(5)    => 555_683_079
  :cover_within(15)   => 961_005_596
  :cover_within(3000) => 386_212_126
}
