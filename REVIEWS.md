# Reviews

## 2027-01-09, after "Send crews home": no bug found
What was tried, from a program that imports the package, against a separate model in Python:
- About 5 million random plans from a situation, on up to 16 nodes with up to 8 crews. They had trees and meshes, two sources or one listed twice, loops, parallel edges, zero times and importances, many ties, late and released crews, small efforts, and numbers near the Int limit. Every schedule matched the model, and none had a needless job or the slower of two edges.
- No order beat an `optimal` plan with up to five edges left to choose from. No move, swap, exchange or drop of one job improved a `locally_best` one. For adding a job, see 3 below.
- On 120,000 trees, the last crew's plan was never worse than the order that's best with the begun jobs done. On 30,000 networks, a situation at hour 0 gave the same plan as none.
- Replans on 100,000 nodes in eight shapes, with up to 100,000 jobs under way, took at most 13 s. One crew's plan for a tree of a million took 3 s. The README's example prints what it says.

### For the owner to decide
README.md or NOTES.md allows each of these, but they could hurt a user. The source is node 0, and an edge is (from, to, hours).

1. **The last crew on a tree can miss the best order while a released crew is still at work.** The ticket asks for `optimal` there, and this is the first open question in NOTES.md. In both cases now is 0, two crews arrived at 0, and crew 0 began edge 0 at 0 and is released.
   - Importance [0,0,14,8,11,18], edges (0,1,20) (1,2,20) (1,3,8) (3,4,5) (2,5,2). Even with the largest effort, the plan is [2,3,1,4], `locally_best`, with total 1472. The order [1,4,2,3] gives 1301, so the plan is 13% worse, with only four jobs to order.
   - Importance [0,0,12,12,18,10], edges (0,1,17) (0,2,5) (0,3,5) (1,4,7) (3,5,13). With effort 0 the total is 950, and the order [1,2,3,4] gives 786.
2. **A `locally_best` plan for a tiny network can be far from the best.** These came from a search for bad cases, and are about twice as bad as README.md said.
   - Two crews, importance [0,0,997,77,17], edges (0,1,22) (1,2,21) (0,3,8) (2,4,16) (4,3,8). The total is 24677, and the order [2,3,4,0] gives 16840. So the plan is 47% worse, and node 2 is back at 22 where it could be at 16. Without edge 1 the plan gets 16840, so offering a spare edge did the harm.
   - One crew, importance [0,0,363,791], edges (0,1,14) (1,2,16) (1,3,19) (2,3,19) (0,2,16). The total is 43890, and the order [4,3,0] gives 33493, so the plan is 31% worse.
3. **Adding one job can improve a `locally_best` replan.** Importance [1,1,1,1], edges (2,3,7) (0,1,7) (0,3,4) (1,2,7). Now is 3, crews arrive at 9, 0 and 0, and crew 2 began edge 3 at 1. The plan is [2,0] with total 35, and [1,2,0] gives 32. Edge 1 closes a ring with the job under way, so a user may read the README's "adding one that goes round a job under way" as covering it. The tests leave it out on purpose, since it finishes after that job. In every such case seen, the added job made another one needless.
4. **Replanning when nothing has changed can give a worse plan than carrying on,** and no page says so. It happened in 21 of 40 meshes of 60 nodes with four crews, by up to 0.6%, and in 16 of 500 of 15 nodes with three, by up to 1.3%. A dispatcher can check the old order with `Schedule.from`.
5. **An `effort` of `Int.max_value()` panics,** though it's the natural way to ask for no limit.
6. **An old program that takes a `Situation` apart without `..` no longer compiles.** This is the second open question in NOTES.md.

## 2027-01-09, a second look: one bug, of speed
What was tried, from a program that imports the package, against a new model in Python:
- About 500,000 replans on 17 to 60 nodes with up to 40 crews. All matched the model, and no move, swap, exchange or drop of one job improved a `locally_best` or `optimal` one. On 70,000 of them, scaling the times and importances, starting later and listing jobs and crews backwards changed no order.
- 68,000 storms played to the end, each replan starting from the last, with overruns, new crews and releases. None was refused or changed a past restoration. On 1.4 million small replans, no job could be left out without delaying a node that matters or leaving one cut off.
- About 640 networks of 100 to 3,000 nodes with up to 1,500 crews, planned and then replanned.
- The printed words of every error, the demo, no nodes, no sources, the largest numbers and count of crews, a million parallel edges, and 100,000 begun jobs with tied starts.
- Networks built to make work that `effort` doesn't limit, which found the bug.

The source is node 0, and an edge is (from, to, hours).

### Bug: a replan can take minutes where it should take under a second, whatever the effort
README.md says "A replan takes about as long as a first plan", and has seen at most six times as long. These took hundreds and thousands of times as long. No schedule was found to be wrong. Both inputs are valid, but were built for the purpose, and need many jobs under way that end one after another. None of 150 random networks of 20,000 nodes with up to 10,000 jobs under way took more than 0.3 s with a free crew for every job.

Each has a line of k junctions of importance 0, numbered 1 to k, and customer k + i hangs from junction i. The edges are listed in three runs, each for i from 1 to k: the line (i - 1, i), the customers (i, k + i), and the direct edges (0, i). Now is 0, every crew arrived at 0, and crew i - 1 began the direct edge to junction i at 0.

1. **A free crew for every job.** There are 3k crews, and customers have importance 1. The line's edges take 1 hour, and both other edges at junction i take k + 2 - i. The effort is 0.
   - With k = 10,000, which is 20,001 nodes, `Plan.from` took **162 s**, and the default effort was no quicker. k = 1,000 took 1.2 s, 2,000 took 5 s, and 4,000 took 21 s.
   - It should take well under a second. `Plan.of` on that network took 0.01 s. With the line's edges listed from the far end, `Plan.from` took 0.2 s for the same total, 50015000.
2. **The last crew, with effort 0.** k = 1,000, and there are k + 1 crews, all released but the last. Customer k + i has importance i + 1. The line's edges take 0 hours, the customers' 1, and the direct edge to junction i takes k + 1 - i. After those come 100,000 more nodes of importance 1, each with an edge of 1 hour from the source, and last a spare edge of 5 hours between the first two of them.
   - `Plan.from` took **57 s**. Even k = 100 took 10 s, on a busy machine.
   - It should take under a second. With the line's edges listed from the far end it took 0.3 s, and without the spare edge 0.1 s, both for the same total, 5267717500. With no crew released it took 0.3 s.

It also happens with the default effort, no repair of 0 hours, no crew released and far fewer crews than jobs: a like network of 102,003 nodes with 3,003 crews took 109 s on a busy machine.

### For the owner to decide
1. **An order that names a begun edge is refused with words that aren't true of it.** Importance [0,1,50,5], edges (0,1,6) (1,2,working) (0,3,2). Now is 2, two crews arrived at 0, and crew 0 began edge 2 at 0. `Schedule.from` with the order [2], or with [0,2], is rightly refused as `repeated(2)`, but prints "edge 2 is in the order twice". A dispatcher who passes the whole of an old order will look for a second 2, and isn't told that the job has begun. README.md allows it, since begun edges count as the front of the order.
2. **More on item 4 above: a replan can be worse than carrying on by more than 1.3%.** With nothing changed it was up to 1.9% worse, on 200 nodes with 20 crews. After 10 of 20 crews were released on 100 nodes, a `locally_best` replan was 14% worse than giving the rest of the old order to the crews that were left. Nothing warns of it, and a replan can't be given the old order to start from.
