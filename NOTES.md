# Notes

## Open questions
None.

## Rules that must always hold
1. Every served node is sent to its nearest hub, and its backup is the next nearest.
2. An existing hub is never moved or closed.
3. New hubs go only on permitted sites, and there are never more than I asked for.
4. Every accepted swap makes the objective strictly smaller. Except on a budget, it leaves nobody without a hub.
5. When covering, nobody who's served is out of range, and a node is unserved only if no permitted site or existing hub is in range.
6. The figures that I'm given are true: the total, the worst-served node, the cost, the missed nodes, who uses each hub, what losing it would do (the demand that it would miss too), and what each swap did.
7. A good problem is refused only if no choice of that many hubs could serve everyone in reach. It's never refused for want of money.
8. Every call ends, and doesn't panic or overflow.
9. On a budget, the new hubs never cost more than I have, at the end or after any swap.
10. When covering or on a budget, no new hub is spare, even a free one: closing it would leave a node unserved, or miss more demand, respectively. That holds with any limit on swaps.
11. A call never makes more swaps than its limit.
12. If the call without a limit makes no more swaps than my limit, I get exactly its placement.

## Other rules
- A node that's equally near two hubs goes to the one with the lower number. Across an edge of no length, that can take a hub's own node away from it.
- Of several nodes that are equally badly served, `worst` names the lowest.
- Loops, parallel edges and edges of no length are accepted. A site or an existing hub that's listed twice counts once.
- An existing hub needn't be on a permitted site, and doesn't count toward the number of new hubs.
- Covering reaches nodes that have no demand too, so it may open a hub for an empty junction.
- When covering, a hub that's out of range is no backup, so losing the only one in range strands a node.
- With the other goals, a node without demand still gets a trip if a hub is connected to it, but no hub is opened or kept for it.
- For the shortest worst or total, one stray node with demand, a site and no edges takes a hub of its own.
- Every edge counts toward the limit of 10^18, even one that nobody would use. So leave out a closed road, and don't give it a huge length.
- Every price is checked and counts toward its own limit of 10^18, even at an existing hub or where no hub is permitted.
- Closing a spare hub is no swap by itself unless it lowers the objective. So on a budget, or if it's free, it closes in the swap that made it spare, or before the first swap.
- A negative limit on swaps is refused first, whatever else is wrong with the call.
- When covering reaches its limit on swaps, the hubs that are spare close in the last swap, whose `closed` and `after` include them. With a limit of 0 they close before any swap, and aren't listed. They're the hubs that the search would have dropped next.
