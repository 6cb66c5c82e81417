// Checks that work on speed changes no placement, refusal or swap.

import hubs { Goal, place }
import ./samples { patchwork }

// A hash of the whole answers to many drawn problems, with no limit on swaps and with a limit of 0.
fn fingerprint(goal: Goal) -> Int {
  limits: List<Int?> = [none, 0]
  var hash = 0
  for seed in 0..400 {
    for max_swaps in limits {
      answer = "{place(patchwork(seed), goal, max_swaps)}" catch refusal { "{refusal}" }
      for byte in answer.bytes { hash = (hash * 257 + byte) % 1_000_000_007 }
    }
  }

  hash
}

// These were recorded from a search that tried every site.
test fingerprint {
  :shortest_worst(0)      => 830_207_504
  :shortest_worst(2)      => 789_983_576
  :shortest_worst(5)      => 265_621_383
  :shortest_total(0)      => 309_650_601
  :shortest_total(2)      => 520_646_543
  :shortest_total(5)      => 330_077_516
  :cover_within(2)        => 170_338_519
  :cover_within(9)        => 357_580_671
  :cover_within(25)       => 740_879_238
  :cover_within(1000)     => 370_506_178
  :most_in_range(0, 9)    => 793_534_148
  :most_in_range(1, 1000) => 709_238_636
  :most_in_range(3, 25)   => 117_938_295
  :most_in_range(6, 2)    => 456_477_830
  :most_in_range(9, 9)    => 390_592_632
}
