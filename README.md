# hubs
Where should a few depots, relays or first-aid posts go? Give this Stet package an undirected network, the demand at each node, the permitted sites and any hubs that exist already. It chooses sites so that the worst or the total trip is short, so that everyone is within a given distance, or so that a budget puts the most demand in range.

## An example
Create a program and add the package to it, where DIR is the path of this folder. Adding it takes a minute or two the first time, since Stet proves that it can't panic.

```sh
stet new planner tool empty
cd planner
stet add DIR local/hubs
```

The package has one main call, `place`, which takes a problem and a goal, and returns a placement. Put this in src/main.stet:

```stet
import local/hubs { Edge, Problem }

fn main() {
  // Five villages along a road. There's a depot at the first, and the third has no room for one.
  villages = Problem {
    demand: [10, 5, 20, 5, 40],
    edges: [
      Edge { from: 0, to: 1, length: 4 },
      Edge { from: 1, to: 2, length: 6 },
      Edge { from: 2, to: 3, length: 2 },
      Edge { from: 3, to: 4, length: 3 },
    ],
    sites: :only([1, 3, 4]),
    existing: [0],
    prices: [50, 2, 0, 9, 5],
  }

  placement = hubs.place(villages, :shortest_total(1))
  Console.print("build at {placement.new_sites()}, for a total of {placement.total_trip}")
  for hub in placement.hubs {
    Console.print("{hub.node} serves {hub.users}, and losing it adds {hub.loss.extra_trip}")
  }

  plan = hubs.place(villages, :most_in_range(budget: 7, range: 3))
  Console.print("for {plan.cost}, build at {plan.new_sites()}, and miss only {plan.missed}")

  rough = hubs.place(villages, :shortest_worst(1), max_swaps: 0)
  polished = hubs.place(villages, :shortest_worst(1))
  Console.print("the worst trip is {rough.objective} at first, and {polished.objective} in the end")
}
```

Then `stet run` prints:

```text
build at [4], for a total of 135
0 serves [0, 1], and losing it adds 185
4 serves [2, 3, 4], and losing it adds 745
for 7, build at [1, 4], and miss only [2]
the worst trip is 5 at first, and 4 in the end
```

For a longer example, with named places and all four goals, run `stet run demo/main.stet` in this folder.

## Goals
Each goal has an *objective*, which is the number that it makes small. The package makes a first plan, and then improves it by *swaps*, until no single swap would lower the objective.

| Goal | Its objective | First plan | Swaps |
|-|-|-|-|
| `:shortest_worst(count)` | The longest trip from a node that has demand | Farthest first | Move one hub |
| `:shortest_total(count)` | The sum of demand times distance | Farthest first | Move one hub |
| `:cover_within(range)` | What the new hubs cost that reach every node | Greedy covering, by nodes for the price | Drop a hub, or replace one or two with a site that costs less |
| `:most_in_range(budget, range)` | The missed demand: that of all nodes with no hub in range, even those that no site could reach | Greedy, by demand for the price. It also tries starting from the best single site | Open a site, or move one hub, within the budget |

`count` is the most new hubs to place. You get fewer only if no other site would shorten anyone's trip. A trip of exactly `range` is in range. Nodes are numbered from 0, one for each item of `demand`. Leave out `sites` to permit every node. A permitted node that has no demand still gets a hub where that helps.

A *piece* of the network is all the nodes that are connected to each other. For the shortest worst or total, each piece that has demand and a site needs a hub, even if it's one stray node. When covering, a hub that's out of range doesn't serve a node and isn't its backup, so losing the only one in range strands that node.

`prices` has a whole number for each node, and zero is allowed. Leave it out, and each is 1. An existing hub costs nothing, whatever its node's price. The shortest worst and total ignore prices when choosing.

**On a budget,** all of it may be spent, and what's left over stays unspent. You're never refused for want of money, and never miss more than the best single affordable site would. The range is a target, and cuts nobody off: each node goes to its nearest hub however far that is, and backups, `worst`, the total and losses are figured as for the shortest total. But a piece of the network may get no hub, or lose its last new one in a swap, and its nodes are then unserved.

A hub is *spare* if nobody needs it, because closing it would leave no node unserved when covering, or miss no more demand on a budget. Under those two goals no new hub is spare, even a free one. So one swap may close several hubs.

## A rough plan sooner
`place(problem, goal, max_swaps: 10)` stops the search after 10 swaps, under any goal. Each entry in `swaps` counts as one, whatever it opens or closes, and a limit of 0 gives the first plan. You still get a whole placement, with true figures for the hubs that it has.

If the call without a limit makes no more swaps than your limit, you get exactly its placement.

A rough covering plan has no spare hub either. Any that the search would have dropped next close as part of its last swap. With a limit of 0 they're left out of the first plan, which can then cost less than the `before` of a longer search's first swap.

## The placement
| Field | What it holds |
|-|-|
| `hubs` | Each hub's `node`, `is_existing`, `users`, their `demand`, and its `loss` |
| `hubs[i].loss` | If that hub alone were lost: the users left `stranded`, the `extra_trip` (demand times distance) for its other users, the network's `worst_trip` afterward, and `extra_missed`, the demand that's in range now and then wouldn't be |
| `trips`, `backups` | For each node, the `hub` and `distance` of its nearest and second-nearest hub, or none if there's none in reach |
| `worst` | The `node` and `distance` of the worst-served node that has demand |
| `total_trip`, `objective` | The sum of demand times distance, and the goal's objective |
| `cost` | What the new hubs cost together |
| `missed` | The nodes that have demand and no hub in range, in order. For a goal with no range, any connected hub is in range |
| `swaps` | What each swap `opened` and `closed`, with the objective `before` and `after` it |
| `new_sites()`, `unserved()` | The nodes that get a new hub, and those that have no hub in reach |

**Look at `unserved()`.** A node that no site can reach isn't an error, and isn't counted in `worst` or `total_trip`.

**Look at `loss.extra_missed` and `loss.stranded` first.** Stranded users aren't counted in `extra_trip` or `worst_trip`, so both are 0 for the loss of the only hub.

`place` fails with a `Refusal` for a node that doesn't exist, a negative number (`:negative_swap_limit` for `max_swaps`), a total length times total demand over 10^18, prices that aren't one for each node, or prices that add up to over 10^18. If the network is in pieces, and `count` is too few for those that have demand and a site, it fails with `:too_few_hubs(needed)`.

## How good a plan is
A plan may not be the best possible, since the search stops when no single swap helps.

- **One more hub can make the worst trip longer.** On one network of five nodes, two hubs leave a worst trip of 2, and three leave 3. So try smaller counts too.
- **Ties can leave the worst trip at twice the best,** since a swap that only ties isn't made. On two separate roads of 101 evenly spaced nodes, two hubs leave a worst trip of 100, where 50 is possible. `:shortest_total` finds that better plan, so try both goals.
- **A first plan for the shortest total ignores how much demand a node has.** On a road of 101 nodes with a demand of 1,000,000 at its far end, one hub gives a total of 100,004,950 at first, and 5,050 in the end. So comparing counts by their rough plans can mislead you.
- **A budget that could pay to cover everyone may still miss someone.** On a road of four nodes with prices 2, 3, 3 and 2, covering within 1 costs 4, but a budget of 4 misses a node. Nor does a budget look for the cheapest way to miss as little. So try covering too, and see what it costs.
- **Covering and a budget don't try to shorten trips** that are already in range.
- **A limit on swaps may leave a helpful swap unmade,** if `swaps.size` is your limit.

## Speed
Time grows roughly as the permitted sites times the nodes, divided by the hubs. Each new hub and each swap can also take a pass over the whole network, while existing hubs cost little. Memory grows only with the nodes and edges, and is about 50 MB for 100,000 nodes. The times below are for one core, and a street grid with every node permitted. You can time such a grid with bench/main.stet.

**These calls are quick:**
- On 1,000 nodes, 5 to 30 hubs take under 0.1 s.
- On 10,000 nodes, about 20 hubs take 1 to 4 s, or up to 10 s on a budget. Just a few hubs take up to 20 s.
- On 100,000 nodes, 500 to 1,000 hubs take up to a minute.
- Asking how things stand takes under 0.5 s on 100,000 nodes. That's a count of 0, a budget that buys no site, or a range that the existing hubs meet.
- Covering or a budget is just as quick if the range is so long that any site reaches its whole piece, even beside stray nodes or other pieces.
- Empty land costs the shortest total little, so you needn't trim it from a map. If only a town of 10,000 nodes among 100,000 has demand, 500 hubs take 1 to 5 s.

**These calls take minutes,** or longer:
- On 100,000 nodes, a few new hubs are slow, such as 1 to 20 for the shortest total, or 1 to 5 for the shortest worst.
- So is covering or a budget with a range that's long, but too short for most sites to reach their whole piece, such as 100 or 316 blocks on a grid of 316 by 316.
- Tens of thousands of new hubs are slow again, and 20,000 take up to 3 minutes.
- A network that isn't a grid can take far longer than a grid of its size. If a road of 5,000 nodes, 100 apart, joins a grid of 70 by 70, the shortest total with 20 hubs takes about a minute. Prices that fall steadily across a network can also make covering take thousands of small swaps.

**If a call is too slow,** you can do two things:
- Permit fewer sites. With one in 50 of 100,000 nodes permitted, the shortest total with 20 hubs takes about 7 s, and covering within 100 blocks takes about 13 s.
- Limit the swaps. On a road of 10,000 nodes, the shortest total with 10 hubs takes 8 s for its 5,456 swaps, and under 0.01 s with a limit of 10. You still wait for the first plan. For 500 hubs on 100,000 nodes, that takes 0.4 s for the shortest worst or total, and about 8 s when covering or on a budget. A long range makes the first plan itself slow, so a limit doesn't help there. Nor does it save the time that covering takes to close its spare hubs.

## What's proved
The claims are in hubs.stet and src/rules.stet, and measure distance by routes along your own edges. They hold for every problem, goal and limit on swaps.

**Every call of `place` ends, and none panics or overflows.** That doesn't cover running out of memory, or how long a call takes.

Some of the rules below speak of who *has to be served*:
- For the shortest worst or total, it's each node that has demand, and is connected to a permitted site or an existing hub.
- When covering, it's each node that has a permitted site or an existing hub in range, even a node with no demand.
- On a budget, it's nobody.

This is proved of a refusal:
- A negative limit on swaps always fails with `:negative_swap_limit`.
- Any other bad input, such as a node that doesn't exist, is always refused, and the refusal names something that's really wrong.
- Good input is refused only with `:too_few_hubs(needed)`, and never when covering or on a budget. `needed` is then more than `count`, and is the fewest new hubs that can reach everyone who has to be served.

This is proved of a placement:
- Each served node goes to its nearest hub, and its backup is the nearest of the others. Their distances are those of the shortest routes, and when covering are in range. A tie goes to the lower hub.
- Every existing hub stays. New hubs are on permitted sites, and there are at most `count`. The hubs are listed once each, in order.
- The new hubs never cost more than your budget.
- When covering, losing any new hub would strand a node. On a budget, losing any would miss more demand. So none is spare.
- Everyone who has to be served is. Any other node is unserved only if it's connected to none of the hubs, or when covering, has none in range.
- `worst`, `total_trip`, `cost`, `missed`, `objective` and each hub's `users` and `demand` agree with the trips, the hubs and your prices. `unserved()` lists just the nodes without a trip, and `new_sites()` has just the new hubs.
- Each hub's `loss` is what would happen if everyone went to the nearest of the hubs that were left. Its users that have no backup are in `stranded`, and in neither `extra_trip` nor `worst_trip`. `extra_missed` is the demand of those who have that hub in range, and no other.

This is proved of its swaps:
- `swaps` never has more than `max_swaps` entries. That's no limit on how many hubs close, since one swap may close many.
- If the call without a limit makes no more swaps than your limit, you get exactly its placement.
- Each swap opened and closed just the hubs that it lists, and the last one ends at the placement's hubs. Its `before` and `after` are the true objectives of the hubs that were open before and after it.
- Before and after each swap, the existing hubs are open, the others are on permitted sites and within any budget, and everyone who has to be served is.
- `after` is always less than `before`.

The search checks three things before it accepts a swap: the objective falls, everyone who has to be served still is, and any budget is kept. The proof shows that no swap gets past those checks, and that closing spare hubs at the limit breaks none of them.

## What's only tested
The proofs say that an answer is allowed and truly described, and not that it's a good one. These are only tested:
- No helpful swap is left, unless the limit was reached.
- A budget never misses more than the best single affordable site would.
- For the shortest worst, the worst trip is at most three times the best possible.
- You get fewer hubs than `count` only if no other site would shorten anyone's trip.
- The first plan is farthest first or greedy.
- The shortest worst and total ignore prices.
- No site is skipped, and no search from one is cut off, where that would change the answer.
- A search that's cut short makes as many swaps as its limit. They're the ones that the full search begins with, apart from the spare hubs that its last one takes in.
- `new_sites()` is in order, with no repeats.
- A call with several faults is told of them in a fixed order.
- The shortest worst takes few swaps, and the last three kinds of quick call end within a test's time limit. The times above were measured by hand.

In this folder, `stet prove` checks the proofs, and `stet test --scripts` runs these tests, along with those beside each module.

| Test | Its problems | What it checks |
|-|-|-|
| tests/against_model.tests | Thousands, of up to 30 nodes, with and without prices | Every field against a brute-force model, `:too_few_hubs`, and the first four points above. Each limit on swaps too, against the model and the full search |
| tests/cases/ | Mostly small ones, worked by hand | Budgets, prices, limits on swaps, refusals, odd networks, and the examples of poor plans above |
| tests/recorded.tests | 400 with pieces, stray nodes and empty land, and 220 without prices | That the whole answers, or for the 220 the sites and swaps, are those that a simpler search recorded |
| tests/speed/ | Towns, roads and grids of up to 200,000 nodes, both even and with drawn lengths, demand, prices and numbering | That the quick calls end in time with the right answers, and that the worst trip takes few swaps |
| test/county.stet | 10,000 nodes in four pieces, with uneven lengths, demand and prices near their limits, about 200 sites, and existing hubs | For each goal, every field and each swap against a separate search, and that no helpful swap is left. Also two limits that cut it short, and `:too_few_hubs` |
| test/large.stet | A grid of 10,000 nodes, with every length and demand 1, and every node permitted | For each goal, every field and each swap against that search. It doesn't look for a helpful swap that's left |

## Where the code is
`place` is in hubs.stet, and the rest is in src/.

| Job | Files |
|-|-|
| Checking the problem | problem.stet and task.stet |
| Finding distances, and each node's two nearest hubs | network.stet, layout.stet and probe.stet |
| Making a first plan | seeding.stet and spending.stet, which share auction.stet |
| Running the search, and stopping at its limit | search.stet and limit.stet |
| Proposing a swap | finders/, with forecast.stet and stakes.stet |
| Skipping the sites that can't help | skipping/ |
| Accepting a swap | swaps.stet and measures.stet |
| Finding and closing spare hubs | needs.stet and spares.stet |
| Describing the placement | report.stet and usage.stet |
| Defining what the claims say, and proving them | rules.stet, routes.stet, history.stet and proofs/ |
