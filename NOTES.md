# Notes

## Open questions about the spec
None.

## Rules that must always hold
Rules 1 to 4 are about begun and new jobs together.
1. No crew does two jobs at once.
2. Each job repairs one broken edge and takes its whole repair time, and no edge is repaired twice.
3. A node counts as restored only when a whole working path reaches it from a source, and as soon as one does.
4. The total delay is exactly the sum of each node's importance times the time that it's restored.
5. For one crew on a tree with one source, no order does better, and from a situation, no other way of going on does. That goes for the one crew that's left too, if the released ones have finished by the time that it's free.
6. A plan restores every node that repairs could reach, even one of importance 0.
7. Replanning never rewrites the past: every begun job is kept as given, whichever crews are released, and no new job starts before now or before its crew arrives.
8. A released crew is never given a new job.
9. A plan is only called `optimal` if no schedule from the same situation does better.
10. With the default effort or more, at most seven broken edges that haven't begun and at most 100 jobs under way, no order of the user's own has a smaller total than the plan.
11. However quickly a plan is made, it has no needless job. Each new one connects a node, or brings one of some importance back sooner. The working edges and the other jobs haven't joined its ends by the time that it finishes, so it only closes a ring to go round a job under way.
12. What a refusal says is true of the order that the user gave, and is about its first entry at fault.

## Other rules
- A source may be listed twice, an edge may join a node to itself, and several edges may join the same nodes.
- Edges have no capacity, and any source can supply any number of nodes.
- Crews are all equally fast, and never share or interrupt a job. Without a situation, they're all free at 0. Of crews that are free at once and aren't released, the lowest number gets the next job.
- A crew may be released before it arrives. The released crews may be listed in any order, and listing one twice is the same as once.
- A fault in the list of released crews is only reported if the situation has no other, even in a released crew's arrival or jobs. Of several unknown numbers in the list, the first is named.
- A begun job of no time may be at the start or the finish of another of its crew's, in either order. In the middle of one, it overlaps.
- A job that's added to a plan's order overtakes a job under way if its ends would be neither joined nor both supplied without it. That counts the working edges, all the plan's new jobs, and the begun jobs that have finished by the time that it would. One that closes a ring with a job under way, but finishes no sooner, doesn't overtake it.
- The same input gives the same plan on any machine, since effort counts steps and not seconds.
- More effort never gives one crew a worse plan, but a released crew that's still at work makes it several.
