# Notes

## Open questions about the spec
- **May a crew repair an edge that has no supply yet?** The spec doesn't say. Here it may, at any time, and getting from one job to the next takes no time.
- **What if no repair can reach a node?** Its delay would have no end, so planning fails and names every such node. A node of importance 0 adds no delay, so it may stay cut off. That is also how to plan for the rest.
- **Do edges have a direction or a capacity?** Here they have neither, and any source can supply any number of nodes.
- **May more help give a worse plan?** The spec only asks for local improvement on meshes and for several crews, so here it may. In random trials on small meshes, an extra crew made up to 1 plan in 250 worse (by as much as 12%), a spare edge up to 1 in 50 (24%), and more effort for several crews up to 1 in 12 (23%). That could mislead someone who compares two plans. Ruling it out for crews would take a search for each smaller number of them, and for effort, a fixed share for choosing the tree, which suits only some sizes.

## Rules that must always hold
1. No crew does two jobs at once.
2. Each job repairs one broken edge and takes its whole repair time, and no edge is repaired twice.
3. A node counts as restored only when a whole working path reaches it from a source, and as soon as one does.
4. The total delay is exactly the sum of each node's importance times the time that it's restored.
5. For one crew on a tree with one source, no order does better.
6. A plan leaves nobody waiting who could be reached.

## Other rules
- Times and importances are whole numbers from 0 up, so that every comparison and total is exact. A repair may take no time.
- A source may be listed twice, an edge may join a node to itself, and several edges may join the same nodes.
- A plan restores nodes of importance 0 too, if it can reach them. It repairs no edge that brings no node back, so it doesn't close rings.
- Of several broken edges between the same two parts of the network, a plan only ever repairs the quickest.
- Crews start at time 0, are all equally fast, and never share or interrupt a job. Of crews that are free at once, the lowest number gets the next job.
- The same input gives the same plan on any machine, since effort counts steps and not seconds.
- More effort never gives one crew a worse plan. It can give several crews a worse one, since their jobs are then moved about on another tree.
