# Notes

## Open questions about the spec
None.

## Rules that must always hold
Rules 1 to 4 are about begun and new jobs together.
1. No crew does two jobs at once.
2. Each job repairs one broken edge and takes its whole repair time, and no edge is repaired twice.
3. A node counts as restored only when a whole working path reaches it from a source, and as soon as one does.
4. The total delay is exactly the sum of each node's importance times the time that it's restored.
5. For one crew on a tree with one source, no order does better, and from a situation, no other way of going on does. That goes for the one crew that's left too, if the released ones have finished by the time that it's free.
6. A plan leaves nobody waiting who could be reached.
7. Replanning never rewrites the past: every begun job is kept as given, and no new job starts before now or before its crew arrives. Releasing a crew changes none of the jobs that have begun.
8. A released crew is never given a new job.
9. A plan is only called `optimal` if no schedule from the same situation does better.
10. With the default effort or more, at most seven broken edges that haven't begun and at most 100 jobs under way, no order of the user's own has a smaller total than the plan.
11. However quickly a plan is made, it has no needless job. Each new one connects a node, or brings one of some importance back sooner.
12. What a refusal says is true of the order that the user gave, and is about its first entry at fault.

## Other rules
- Times and importances are whole numbers from 0 up, so that every comparison and total is exact. A repair may take no time.
- A source may be listed twice, an edge may join a node to itself, and several edges may join the same nodes.
- Edges have no capacity, and any source can supply any number of nodes. A crew may repair an edge that has no supply yet.
- A plan restores nodes of importance 0 too, if it can reach them.
- A plan has no new job whose ends the working edges and the other jobs have joined by the time that it finishes. A new job only closes a ring to go round a job under way, and only if that brings a node of some importance back sooner.
- Of several broken edges that aren't begun between the same two parts of the network, a plan only ever repairs the quickest.
- Crews are all equally fast, and never share or interrupt a job. Without a situation, they're all free at 0. With one, each is free at the latest of now, its arrival and the finishes of its begun jobs. Of crews that are free at once and aren't released, the lowest number gets the next job.
- A released crew keeps its number, and finishes a job that's under way. It may be released before it arrives, or be listed twice.
- On a tree, the last crew's plan is never worse than the order that would be best if the released crews' jobs were done already.
- A situation that releases an unknown crew, or every crew, is refused. Any other fault of the situation is reported first, even a released crew's, and then the first unknown number in the list.
- A begun job of no time may be at the start or the finish of another of its crew's, in either order. In the middle of one, it overlaps.
- A situation at hour 0, with every crew there and nothing begun, gives the same answers as none.
- The same input gives the same plan on any machine, since effort counts steps and not seconds.
- Outside the limit of rule 10, more help may give a worse plan, on a mesh or for several crews. In random trials on small meshes, an extra crew made up to 1 plan in 250 worse (by as much as 12%), a spare edge up to 1 in 50 (24%), and more effort for several crews up to 1 in 12 (23%). More effort never gives one crew a worse plan, but a released crew that's still at work makes it several.
