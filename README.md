# hubs
Where should a few depots, relays or first-aid posts go? Give this Stet package an undirected network, the demand at each node, the permitted sites and any hubs that exist already. It chooses sites so that the worst or the total trip is short, so that everyone is within a given distance, or so that a budget puts the most demand in range.

Add it with `stet add DIR local/hubs`, where DIR is this folder.

```stet
import local/hubs { Edge, Problem }

fn main() {
  // Five villages along a road. There's a depot at the first, and the third has no room for one.
  villages = Problem {
    demand: [10, 5, 20, 5, 40],
    edges: [
      Edge { from: 0, to: 1, length: 4 },
      Edge { from: 1, to: 2, length: 6 },
      Edge { from: 2, to: 3, length: 2 },
      Edge { from: 3, to: 4, length: 3 },
    ],
    sites: :only([1, 3, 4]),
    existing: [0],
    prices: [50, 2, 0, 9, 5],
  }

  placement = hubs.place(villages, :shortest_total(1))
  Console.print("build at {placement.new_sites()}, for a total of {placement.total_trip}")
  for hub in placement.hubs {
    Console.print("{hub.node} serves {hub.users}, and losing it adds {hub.loss.extra_trip}")
  }

  plan = hubs.place(villages, :most_in_range(budget: 7, range: 3))
  Console.print("for {plan.cost}, build at {plan.new_sites()}, and miss only {plan.missed}")

  rough = hubs.place(villages, :shortest_worst(1), max_swaps: 0)
  polished = hubs.place(villages, :shortest_worst(1))
  Console.print("the worst trip is {rough.objective} at first, and {polished.objective} in the end")
}
```
```text
build at [4], for a total of 135
0 serves [0, 1], and losing it adds 185
4 serves [2, 3, 4], and losing it adds 745
for 7, build at [1, 4], and miss only [2]
the worst trip is 5 at first, and 4 in the end
```
demo/main.stet is a longer example, with named places and all four goals.

## Goals
| Goal | Its objective | First layout | Swaps |
|-|-|-|-|
| `:shortest_worst(count)` | The longest trip from a node that has demand | Farthest first | Move one hub |
| `:shortest_total(count)` | The sum of demand times distance | Farthest first | Move one hub |
| `:cover_within(range)` | What the new hubs cost that reach every node | Greedy covering, by nodes for the price | Drop a hub, or replace one or two with a site that costs less |
| `:most_in_range(budget, range)` | The missed demand: that of all nodes with no hub in range, even those that no site could reach | Greedy, by demand for the price. It also tries starting from the best single site | Open a site, or move one hub, within the budget |

`count` is the most new hubs to place. You get fewer only if no other site would shorten anyone's trip. A trip of exactly `range` is in range. Nodes are numbered from 0, one for each item of `demand`. Leave out `sites` to permit every node.

`prices` has a whole number for each node, and zero is allowed. Leave it out, and each is 1. An existing hub costs nothing, whatever its node's price. The shortest worst and total ignore prices when choosing.

**On a budget,** all of it may be spent, and what's left over stays unspent. You're never refused for want of money, and never miss more than the best single affordable site would. The range is a target, and cuts nobody off: each node goes to its nearest hub however far that is, and backups, `worst`, the total and losses are figured as for the shortest total. But a piece of the network may get no hub, or lose its last new one in a swap, and its nodes are then unserved.

When covering or on a budget, no new hub is spare, even a free one. So one swap may close several hubs.

Without a limit on swaps, the search stops when no single swap helps, so the answer may not be the best possible. That matters most for the worst trip, since a move that only ties isn't made: on a road of 13 evenly spaced nodes, three hubs leave a worst trip of 3 where 2 is possible. `:shortest_total` sometimes gives a shorter worst trip, so try both. Covering and a budget don't try to shorten trips that are in range. A budget doesn't look for the cheapest way to miss as little, either, so if it has money to spare, try covering too.

## A rough plan sooner
`place(problem, goal, max_swaps: 10)` stops the search after 10 swaps, under any goal. Each entry in `swaps` counts as one, whatever it opens or closes, and a limit of 0 gives the first plan. You still get a whole placement, with true figures for the hubs that it has.

If `swaps.size` is your limit, a helpful swap may be left. If the call without a limit makes no more swaps than your limit, you get exactly its placement.

A rough covering plan has no spare hub either. Any that the search would have dropped next close as part of its last swap. With a limit of 0 they're left out of the first plan, which can then cost less than the `before` of a longer search's first swap.

## The placement
| Field | What it holds |
|-|-|
| `hubs` | Each hub's `node`, `is_existing`, `users`, their `demand`, and its `loss` |
| `hubs[i].loss` | If that hub alone were lost: the users left `stranded`, the `extra_trip` (demand times distance) for its other users, the network's `worst_trip` afterward, and `extra_missed`, the demand that's in range now and then wouldn't be |
| `trips`, `backups` | For each node, the `hub` and `distance` of its nearest and second-nearest hub, or none if there's none in reach |
| `worst` | The `node` and `distance` of the worst-served node that has demand |
| `total_trip`, `objective` | The sum of demand times distance, and the goal's objective |
| `cost` | What the new hubs cost together |
| `missed` | The nodes that have demand and no hub in range, in order. For a goal with no range, any connected hub is in range |
| `swaps` | What each swap `opened` and `closed`, with the objective `before` and `after` it |
| `new_sites()`, `unserved()` | The nodes that get a new hub, and those that have no hub in reach |

**Look at `unserved()`.** A node that no site can reach isn't an error, and isn't counted in `worst` or `total_trip`.

**Look at `loss.extra_missed` and `loss.stranded` first.** Stranded users aren't counted in `extra_trip` or `worst_trip`, so both are 0 for the loss of the only hub.

`place` fails with a `Refusal` for a node that doesn't exist, a negative number (`:negative_swap_limit` for `max_swaps`), a total length times total demand over 10^18, prices that aren't one for each node, or prices that add up to over 10^18. If the network is in pieces, and `count` is too few for those that have demand and a site, it fails with `:too_few_hubs(needed)`.

## Speed
Memory grows with the nodes and edges, since there's no table of distances. With a few hubs, time grows roughly as sites times nodes, divided by hubs, so fewer permitted sites make it quicker. Each new hub and each swap can also take a pass over the whole network, so thousands of new hubs are slow again. Existing hubs cost little. These times are from bench/main.stet, on one core, for a street grid with every node permitted.

| Nodes | Hubs | Time for a goal |
|-:|-:|-|
| 1,000 | 5 to 30 | Under 0.1 s |
| 10,000 | About 20 | 1 to 4 s |
| 10,000 | 1 to 7 | Up to 20 s |
| 100,000 | 500 to 1,000 | Up to a minute, in 50 MB |
| 100,000 | 20,000 | Up to 3 minutes |

A budget takes about as long as the other goals: on those 10,000 nodes, with money for 20 hubs, under 10 s for each range from 300 to 100,000 that was tried. Prices that fall steadily across a network can make covering take thousands of small swaps.

**A network that isn't a grid can take far longer than the table shows.** Join a road of 5,000 nodes, 100 apart, to a grid of 70 by 70, and the shortest total with 20 hubs takes about a minute, where a grid with as many nodes takes 1 to 4 s.

**These calls still take minutes,** or longer, on 100,000 nodes that are all permitted:
- A few new hubs, such as 1 to 20 for the shortest total, or 1 to 5 for the shortest worst.
- Covering or a budget with a range that's long, but too short for most sites to reach their whole piece, such as 100 or 316 blocks on a grid of 316 by 316. A limit on swaps doesn't help, since the first plan is slow.
- Tens of thousands of new hubs, as in the table.

For the first two, permit fewer sites. With one node in 50 permitted, the shortest total with 20 hubs takes about 7 s, and covering within 100 about 13 s.

**These are quick** on that many nodes, with uneven lengths, demand and prices too, and however the nodes are numbered:

| Call | Time |
|-|-|
| Asking how things stand: a count of 0, a budget that buys no site, or a range that the existing hubs meet | Under 0.5 s |
| Covering or a budget with a range so long that any site reaches its whole piece, even beside stray nodes or other pieces | Under 0.5 s |
| The shortest total with 500 hubs, for a town of 10,000 nodes in empty country | 1 to 5 s |

So for the shortest total you needn't trim empty country from a map, or a piece where nobody lives. An empty node still gets a hub where that helps.

A limit on swaps saves their time, but not that of the first plan. On a road of 10,000 nodes, the shortest total with 10 hubs takes 8 s for its 5,456 swaps, and under 0.01 s with a limit of 10. On the grids above, a limit of 0 takes:

| Nodes | Hubs | Shortest worst or total | Covering or a budget |
|-:|-:|-|-|
| 10,000 | About 20 | 0.01 s | About 1 s |
| 100,000 | About 500 | 0.4 s | About 8 s |

When covering or on a budget, a longer range makes the first plan slower. Covering also takes a pass over the network for each spare hub that it closes: with prices, 100,000 nodes and 23,000 hubs, a limit of 0 takes 4 s, against 10 s with none.

## What's proved
The claims are in hubs.stet and src/rules.stet, and measure distance by routes along your own edges. They hold for every problem, goal and limit on swaps.

**Every call of `place` ends, and none panics or overflows.** That doesn't cover running out of memory, or how long a call takes.

Some of the rules below speak of who *has to be served*:
- For the shortest worst or total, it's each node that has demand, and is connected to a permitted site or an existing hub.
- When covering, it's each node that has a permitted site or an existing hub in range, even a node with no demand.
- On a budget, it's nobody.

A refusal:
- A negative limit on swaps always fails with `:negative_swap_limit`.
- Any other bad input, such as a node that doesn't exist, is always refused, and the refusal names something that's really wrong.
- Good input is refused only with `:too_few_hubs(needed)`, and never when covering or on a budget. `needed` is then more than `count`, and is the fewest new hubs that can reach everyone who has to be served.

A placement:
- Each served node goes to its nearest hub, and its backup is the nearest of the others. Their distances are those of the shortest routes, and when covering are in range. A tie goes to the lower hub.
- Every existing hub stays. New hubs are on permitted sites, and there are at most `count`. The hubs are listed once each, in order.
- The new hubs never cost more than your budget.
- When covering, losing any new hub would strand a node. On a budget, losing any would miss more demand. So none is spare.
- Everyone who has to be served is. Any other node is unserved only if it's connected to none of the hubs, or when covering, has none in range.
- `worst`, `total_trip`, `cost`, `missed`, `objective` and each hub's `users` and `demand` agree with the trips, the hubs and your prices. `unserved()` lists just the nodes without a trip, and `new_sites()` has just the new hubs.
- Each hub's `loss` is what would happen if everyone went to the nearest of the hubs that were left. Its users that have no backup are in `stranded`, and in neither `extra_trip` nor `worst_trip`. `extra_missed` is the demand of those who have that hub in range, and no other.

Its swaps:
- `swaps` never has more than `max_swaps` entries. That's no limit on how many hubs close, since one swap may close many.
- If the call without a limit makes no more swaps than your limit, you get exactly its placement.
- Each swap opened and closed just the hubs that it lists, and the last one ends at the placement's hubs. Its `before` and `after` are the true objectives of the hubs that were open before and after it.
- Before and after each swap, the existing hubs are open, the others are on permitted sites and within any budget, and everyone who has to be served is.
- `after` is always less than `before`.

The search checks three things before it accepts a swap: the objective falls, everyone who has to be served still is, and any budget is kept. The proof shows that no swap gets past those checks, and that closing spare hubs at the limit breaks none of them.

## What's only tested
The proofs say that an answer is allowed and truly described, and not that it's a good one. These are only tested:
- that no helpful swap is left, unless the limit was reached
- that a budget never misses more than the best single affordable site would
- that the worst trip is at most three times the best possible
- that you get fewer hubs than `count` only if no other site would shorten anyone's trip
- that the first layout is farthest first or greedy, which a few examples check
- that the shortest worst and total ignore prices, and that calls without prices choose as they did before there were any
- that no site is skipped, and no search from one is cut off, where that would change the answer
- that a search that's cut short makes all of its limit, by the swaps that the full search begins with, apart from the spare hubs that its last one takes in
- that `new_sites()` is in order, with no repeats
- how many swaps a call makes, and how long it takes

| Test | Its problems | What it checks |
|-|-|-|
| tests/against_model.tests | Thousands, of up to 30 nodes, with and without prices | Every field against a brute-force model, `:too_few_hubs`, and the first four points above. Each limit on swaps too, against the model and the full search |
| tests/limit_cases.tests | Small ones, worked by hand, and a road of 10,000 nodes | Limits on swaps, and the spare hubs that close at one |
| tests/budget_cases.tests | Small ones, worked by hand | Plans on a budget, covering with prices, and refusals |
| tests/unpriced.tests | 220, without prices | That the sites and swaps are those recorded before there were prices |
| tests/recorded.tests | 400, with pieces, stray nodes and empty land | That under each goal, the whole placement or refusal is the one recorded from a search that tried every site |
| tests/easy_cases.tests | Grids of up to 100,000 nodes, and small ones worked by hand | The answers to the quick calls above, and that each ends within a test's limit |
| tests/easy_kinds.tests | Grids of 40,000 nodes or more, with drawn lengths, demand, prices and numbering | The same kinds of call, mostly against the plan for a trimmed map |
| tests/effort.tests | Towns and long roads, with very uneven demand. Also 200,000 nodes, with very many existing hubs or pieces | That the worst trip takes few swaps, and that the large calls end within a test's limit |
| test/county.stet | 10,000 nodes in four pieces, with uneven lengths, demand and prices near their limits, about 200 sites, and existing hubs | For each goal, every field and each swap against a separate search, and that no helpful swap is left. Also two limits that cut it short, and `:too_few_hubs` |
| test/large.stet | A grid of 10,000 nodes, with every length and demand 1, and every node permitted | For each goal, every field and each swap against that search. It doesn't look for a helpful swap that's left |
