# Notes

## Open questions
- **Should covering reach nodes that have no demand?** The spec says that "a node" is left unserved only when nothing is in range, so it does, and may open a hub for an empty junction. The other two goals only count nodes with demand.
- **Is the worst trip weighted by demand?** Taken as no: it's the longest distance that anyone travels. The total is weighted.
- **What is covering's objective?** Taken as the number of new hubs, which has no cap. So its swaps close more hubs than they open.
- **What if the hubs are too few for a network that's in several pieces?** The call is refused, and says how many it would take, since a short trip that ignores a whole piece would mislead. So one stray node with demand, a site and no edges takes a hub of its own.
- **May the search go past a tie?** Taken as no, since every swap must strictly improve the objective. So the worst trip often stays where seeding left it, and covering may put a hub at the edge of its users. Comparing how many nodes tie for the worst trip, or the total, would go further, but would change what "the objective" means.
- **Should the cost of losing a hub put a figure on those it strands?** Taken as no: they're listed, and left out of `extra_trip` and `worst_trip`. So sorting hubs by either figure can make the most needed one look the cheapest to lose.
- **How many are "a few" hubs, and on how large a network?** Taken as up to about 1,000 new ones on 100,000 nodes, or a handful on 10,000. Past that, a call can take minutes (see Speed in README.md). Doing better would take swaps that touch only the nodes that they change, and a search that doesn't try every site.

## Rules that must always hold
1. Every served node is sent to its nearest hub, and its backup is the next nearest.
2. An existing hub is never moved or closed.
3. New hubs go only on permitted sites, and there are never more than I asked for.
4. Every accepted swap makes the objective strictly smaller, and leaves nobody without a hub.
5. When covering, nobody who's served is out of range, and a node is unserved only if no permitted site or existing hub is in range.
6. The figures that I'm given are true: the total, the worst-served node, who uses each hub, the cost of losing it, and what each swap did.
7. A good problem is refused only if no choice of that many hubs could serve everyone in reach.
8. Every call ends, and doesn't panic or overflow.

## Other rules
- A node that's equally near two hubs goes to the one with the lower number. Across an edge of no length, that can take a hub's own node away from it.
- Of several nodes that are equally badly served, `worst` names the lowest.
- Loops, parallel edges and edges of no length are accepted. A site or an existing hub that's listed twice counts once.
- An existing hub needn't be on a permitted site, and doesn't count toward the number of new hubs.
- When covering, a hub that's out of range is no backup, so losing the only one in range strands a node.
- With the other goals, a node without demand still gets a trip if a hub is connected to it, but no hub is opened or kept for it.
- Every edge counts toward the limit of 10^18, even one that nobody would use. So leave out a closed road, and don't give it a huge length.
