# Notes

## Rules that must always hold
1. Every served node is sent to its nearest hub, and its backup is the next nearest.
2. An existing hub is never moved or closed.
3. New hubs go only on permitted sites. There are never more than I asked for, and they never cost more than my budget, at the end or after any swap.
4. Every accepted swap makes the objective strictly smaller. Except on a budget, it leaves nobody without a hub.
5. When covering, nobody who's served is out of range, and a node is unserved only if no permitted site or existing hub is in range.
6. The figures that I'm given are true: the total, the worst-served node, the cost, the missed nodes, who uses each hub, what losing it would do (the demand that it would miss too), and what each swap did.
7. A good problem is refused only if no choice of that many hubs could serve everyone in reach. It's never refused for want of money.
8. Every call ends, and doesn't panic or overflow.
9. When covering or on a budget, no new hub is spare, even a free one: closing it would leave a node unserved, or miss more demand, respectively. That holds with any limit on swaps.
10. A call never makes more swaps than my limit. If the call without a limit makes no more than that, I get exactly its placement.

## Other rules
- Loops, parallel edges and edges of no length are accepted. A site or an existing hub that's listed twice counts once.
- An existing hub needn't be on a permitted site.
- Across an edge of no length, a hub's own node goes to a hub with a lower number, so a hub may have no users.
- Of several nodes that are equally badly served, `worst` names the lowest.
- Only covering opens or keeps a hub for the sake of a node that has no demand.
- When covering or on a budget, a spare hub closes in a swap of its own only if that lowers the objective. So on a budget, or if it's free, it closes in the swap that made it spare. Any that are left at the limit on swaps close in the last swap, as the search would have dropped them next, and that swap's `closed` and `after` include them. Where there's no such swap, the hub is left out of the first plan, and isn't listed.
- Every edge and every price is checked, and counts toward its limit of 10^18. That includes an edge that nobody would use, and a price at an existing hub or where no hub is permitted. So leave out a closed road, and don't give it a huge length.
- If several things are wrong with a call, the refusal names the first of these: the limit on swaps, each edge in turn (its ends, then its length), the demand, the existing hubs, the sites, the goal, the total length times the total demand, the prices, and too few hubs.
