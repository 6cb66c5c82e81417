# Reviews

## 2027-01-07, at 9a60a62
I found no wrong answer and no panic, but two kinds of call take minutes where seconds would do.

### What I tried
A separate program added the package as README.md says, and was built by `stet build`.
- 60,000 drawn problems of 0 to 40 nodes, across the four goals, and 22,000 more calls with a limit on swaps. They had ties, loops, edges of no length, several pieces, repeated sites, free sites, and numbers at their limits. A brute-force model of my own agreed on every field and swap, and on `:too_few_hubs`. It found no helpful swap left, and no limit that changed the earlier swaps.
- About 100 timed calls, on up to 100,000 nodes: roads, grids, rings, stars, trees, a town on a long road, and pieces with no demand, with drawn, falling and zero prices. Up to four ran at once, on four cores, so the times are rough.

Below, every node is permitted, and every length and demand is 1, unless it says otherwise. A grid is numbered row by row.

### Bugs
**1. A call that has no new hub to place can take over 15 minutes.** Take a grid of 316 by 316, with an existing hub in the middle, at node 50,086. A planner would make these calls to see how things stand today, or as the first of a series of counts, budgets or ranges.

| Goal | No limit | `max_swaps: 0` | Objective |
|-|-|-|-:|
| `:shortest_total(0)` | Stopped after 900 s | 0.05 s | 15,777,248 |
| `:cover_within(316)`, which that hub already meets | Stopped after 900 s | 0.05 s | 0 |
| `:shortest_worst(0)` | 565 s | Not run | 316 |
| `:most_in_range(budget: 0, range: 100)` | 80 s | 0.05 s | 79,655 |

The right answer is the existing hub alone, with no swaps, in well under a second, since there's nothing to choose. The calls that ended gave that placement. README.md's rule of sites times nodes, divided by hubs, does predict such times, but it also says that existing hubs cost little.

**2. A piece of the network where nobody lives makes the shortest total 19 times slower.** Take TICKET.md's road of 10,000 nodes. Add a grid of 100 by 100 as nodes 10,000 to 19,999, with no demand, and no edge to the road. Ask for `:shortest_total(10)`.

The right answer is the road's own, in about its 7.4 s, since no hub on the grid could serve anyone. The call made the same number of swaps (5,456) and reached the same total (2,500,060), but took 144 s. With only the road's nodes permitted, it took 7.6 s. A road of 1,000 nodes beside an empty grid of 70 by 70 goes from 0.03 s to 4.2 s.

### For the owner to decide
README.md or NOTES.md allows each of these, but it could hurt a user.
- **Should a rough plan for the shortest total mind how much demand a node has?** On a road of 101 nodes, with a demand of 1,000,000 at node 100, one hub and a limit of 0 give hub 0, for a total of 100,004,950. A limit of 10 gives hub 10 and 90,004,060, and no limit gives hub 100 and 5,050. So a rough plan can be nearly 20,000 times worse, where the ticket's was 17%, and comparing counts by rough plans can mislead.
- **Should covering close spare hubs at its limit?** This is the open question in NOTES.md. Doing so can use most of the time that the ticket wants saved. Take a road of 99,999 nodes, whose lengths repeat 1, 1, 9 and whose prices repeat 1, 4, 9, and cover it within 1. No limit takes 34 s, for 33,333 swaps. A limit of 0 takes 25 s, and reaches the same cost with no swaps listed. With drawn prices, it saved about two thirds.
- **Is the worst trip good enough on evenly spaced nodes?** Stopping at a tie was settled earlier, but it can cost more than README.md's example suggests. On a road of 10,000 nodes, `:shortest_worst(30)` makes no swap and leaves a worst trip of 312, where 167 is possible. `:shortest_total(30)` leaves 177.
- **Should the times in README.md hold for networks that aren't grids?** Take a road of 5,000 nodes, 100 apart, and join its last node by an edge of 100 to the first of a grid of 70 by 70. `:shortest_total(20)` takes 55 s, where the table has 1 to 4 s for a grid of that size.
