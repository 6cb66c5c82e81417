# Reviews

## 2027-01-07, at 9a60a62
I found no wrong answer and no panic, but two kinds of call take minutes where seconds would do.

### What I tried
A separate program added the package as README.md says, and was built by `stet build`.
- 60,000 drawn problems of 0 to 40 nodes, across the four goals, and 22,000 more calls with a limit on swaps. They had ties, loops, edges of no length, several pieces, repeated sites, free sites, and numbers at their limits. A brute-force model of my own agreed on every field and swap, and on `:too_few_hubs`. It found no helpful swap left, and no limit that changed the earlier swaps.
- About 100 timed calls, on up to 100,000 nodes: roads, grids, rings, stars, trees, a town on a long road, and pieces with no demand, with drawn, falling and zero prices. Up to four ran at once, on four cores, so the times are rough.

Below, every node is permitted, and every length and demand is 1, unless it says otherwise. A grid is numbered row by row.

### Bugs
**1. A call that has no new hub to place can take over 15 minutes.** Take a grid of 316 by 316, with an existing hub in the middle, at node 50,086. A planner would make these calls to see how things stand today, or as the first of a series of counts, budgets or ranges.

| Goal | No limit | `max_swaps: 0` | Objective |
|-|-|-|-:|
| `:shortest_total(0)` | Stopped after 900 s | 0.05 s | 15,777,248 |
| `:cover_within(316)`, which that hub already meets | Stopped after 900 s | 0.05 s | 0 |
| `:shortest_worst(0)` | 565 s | Not run | 316 |
| `:most_in_range(budget: 0, range: 100)` | 80 s | 0.05 s | 79,655 |

The right answer is the existing hub alone, with no swaps, in well under a second, since there's nothing to choose. The calls that ended gave that placement. README.md's rule of sites times nodes, divided by hubs, does predict such times, but it also says that existing hubs cost little.

**2. A piece of the network where nobody lives makes the shortest total 19 times slower.** Take TICKET.md's road of 10,000 nodes. Add a grid of 100 by 100 as nodes 10,000 to 19,999, with no demand, and no edge to the road. Ask for `:shortest_total(10)`.

The right answer is the road's own, in about its 7.4 s, since no hub on the grid could serve anyone. The call made the same number of swaps (5,456) and reached the same total (2,500,060), but took 144 s. With only the road's nodes permitted, it took 7.6 s. A road of 1,000 nodes beside an empty grid of 70 by 70 goes from 0.03 s to 4.2 s.

### For the owner to decide
README.md or NOTES.md allows each of these, but it could hurt a user.
- **Should a rough plan for the shortest total mind how much demand a node has?** On a road of 101 nodes, with a demand of 1,000,000 at node 100, one hub and a limit of 0 give hub 0, for a total of 100,004,950. A limit of 10 gives hub 10 and 90,004,060, and no limit gives hub 100 and 5,050. So a rough plan can be nearly 20,000 times worse, where the ticket's was 17%, and comparing counts by rough plans can mislead.
- **Should covering close spare hubs at its limit?** This is the open question in NOTES.md. Doing so can use most of the time that the ticket wants saved. Take a road of 99,999 nodes, whose lengths repeat 1, 1, 9 and whose prices repeat 1, 4, 9, and cover it within 1. No limit takes 34 s, for 33,333 swaps. A limit of 0 takes 25 s, and reaches the same cost with no swaps listed. With drawn prices, it saved about two thirds.
- **Is the worst trip good enough on evenly spaced nodes?** Stopping at a tie was settled earlier, but it can cost more than README.md's example suggests. On a road of 10,000 nodes, `:shortest_worst(30)` makes no swap and leaves a worst trip of 312, where 167 is possible. `:shortest_total(30)` leaves 177.
- **Should the times in README.md hold for networks that aren't grids?** Take a road of 5,000 nodes, 100 apart, and join its last node by an edge of 100 to the first of a grid of 70 by 70. `:shortest_total(20)` takes 55 s, where the table has 1 to 4 s for a grid of that size.

## 2027-01-07, a second review, at a909f3a
I found no wrong answer and no panic, but three more kinds of call take minutes where seconds would do. The code hasn't changed since the review above, so its two bugs are still open.

### What I tried
I used a separate caller too, and looked where that review didn't.
- 2,000 drawn problems of 60 to 250 nodes, under each goal. A model of my own agreed on the objective, and found no helpful swap left, no spare hub, and no better single site on a budget. For covering plans of 30 hubs or more, it didn't try replacing pairs.
- 50,000 problems of 4 to 14 nodes, each with a series of six counts, ranges or budgets, to compare one answer with the next. The shortest worst and total never kept a new hub that served no demand.
- 300 networks of 2 to 25 like villages, far apart, whose best answer is known. The total, covering and a budget always found it. The worst trip never did (see the last question below).
- About 90 timed calls, on up to 100,000 nodes, mostly changing one thing: the numbering, where the demand lies, edges of no length, prices that follow demand, the count, and very long ranges. Up to four ran at once, on four cores, so the times are rough.
- README.md's example, which prints what it shows, and the demo.

Below, every node is permitted, and every length and demand is 1, unless it says otherwise. "The grid" is 316 by 316, numbered row by row, with no existing hub and no prices.

### Bugs
**3. Empty country around a town makes the shortest total take over 15 minutes.** On the grid, give a demand of 1 to the 100 by 100 nodes whose row and column are both 216 or more, and 0 to the rest. Ask for `:shortest_total(500)`.

| Demand | Permitted | Time |
|-|-|-|
| The town | Everywhere | Stopped after 900 s |
| The town | The town | 1.3 s |
| Everywhere | Everywhere | 21 s |

The right answer is a plan like the town's own, in seconds, since a site outside the town is farther from everyone than one at its edge. README.md gives "up to a minute" for a grid of this size with 500 hubs. Unlike in bug 2, the network is in one piece. For a quicker case, take a grid of 100 by 100 with a town of 20 by 20 in its last corner, and 20 hubs. That takes 7.6 s, and 0.04 s with only the town permitted, for the same total (846) and number of swaps (59).

**4. Covering takes 13 minutes to place one hub if the range is generous, even with a limit of 0.** On the grid, ask for `:cover_within(1000)` with `max_swaps: 0`. A planner who tries out ranges would make this call, and so would one who mistook the units.

No two nodes are more than 630 apart, so the right answer is any one hub, in well under a second. `:most_in_range(budget: 1, range: 1000)` gives hub 0 in 0.07 s. Covering gave that same hub after 767 s. On a grid of 100 by 100, it takes 3.4 s with a limit of 0, and 8.7 s with none. README.md warns of "half a minute" for a long range, on 10,000 nodes, but the ticket says that a limit of 0 gives a quick first plan.

**5. One node that no site can reach takes a budget from 0.07 s to 12 minutes.** Add node 99,856 to the grid, with no edges, and permit every node but that one. Ask for `:most_in_range(budget: 1, range: 1000)` with `max_swaps: 0`. Real data often has such a stray node, and README.md says that it isn't an error.

The right answer is the grid's own, hub 0, with the stray node missed, in about the same 0.07 s, since no choice can help that node. The call gave that answer after 732 s. README.md names this case too, but again as "half a minute".

### For the owner to decide
README.md allows each of these, since the answer may not be the best possible, but it could hurt a user.
- **May one more hub make the worst trip longer?** Take five nodes, with edges 0-1 and 1-3 of length 3, and 0-2, 2-3 and 2-4 of length 2. `:shortest_worst(2)` leaves a worst trip of 2, and `:shortest_worst(3)` leaves 3. On a grid of 40 by 40 with drawn lengths, 8 hubs left 1,160, and 9 left 1,508. It happened 409 times in the 50,000 series, and never for the total. A planner who compares counts isn't warned of it.
- **May a budget miss people when it could pay to cover everyone?** Given just what the covering plan cost, for the same range, a budget missed some demand on three of six drawn grids and ranges, though never more than 0.2%. More money also missed more, once in the 50,000 series. README.md only suggests trying covering when there's money to spare.
- **Should two like districts each get as good a plan as one alone?** On a road of 101 nodes, `:shortest_worst(1)` picks the middle, for a worst trip of 50. On two separate copies of it, `:shortest_worst(2)` leaves each hub at the end of its road, for 100. All 300 networks of like villages got twice the best worst trip. This is the rule on ties again, which the review above asks about.
