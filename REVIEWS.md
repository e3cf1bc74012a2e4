# Reviews

## 2027-01-09, after "Send crews home": no bug found
What was tried, from a program that imports the package, against a separate model in Python:
- About 5 million random plans from a situation, on up to 16 nodes with up to 8 crews. They had trees and meshes, two sources or one listed twice, loops, parallel edges, zero times and importances, many ties, late and released crews, small efforts, and numbers near the Int limit. Every schedule matched the model, and none had a needless job or the slower of two edges.
- No order beat an `optimal` plan with up to five edges left to choose from. No move, swap, exchange or drop of one job improved a `locally_best` one. For adding a job, see 3 below.
- On 120,000 trees, the last crew's plan was never worse than the order that's best with the begun jobs done. On 30,000 networks, a situation at hour 0 gave the same plan as none.
- Replans on 100,000 nodes in eight shapes, with up to 100,000 jobs under way, took at most 13 s. One crew's plan for a tree of a million took 3 s. The README's example prints what it says.

### For the owner to decide
README.md or NOTES.md allows each of these, but they could hurt a user. The source is node 0, and an edge is (from, to, hours).

1. **The last crew on a tree can miss the best order while a released crew is still at work.** The ticket asks for `optimal` there, and this is the first open question in NOTES.md. In both cases now is 0, two crews arrived at 0, and crew 0 began edge 0 at 0 and is released.
   - Importance [0,0,14,8,11,18], edges (0,1,20) (1,2,20) (1,3,8) (3,4,5) (2,5,2). Even with the largest effort, the plan is [2,3,1,4], `locally_best`, with total 1472. The order [1,4,2,3] gives 1301, so the plan is 13% worse, with only four jobs to order.
   - Importance [0,0,12,12,18,10], edges (0,1,17) (0,2,5) (0,3,5) (1,4,7) (3,5,13). With effort 0 the total is 950, and the order [1,2,3,4] gives 786.
2. **A `locally_best` plan for a tiny network can be far from the best.** These came from a search for bad cases, and are about twice as bad as README.md said.
   - Two crews, importance [0,0,997,77,17], edges (0,1,22) (1,2,21) (0,3,8) (2,4,16) (4,3,8). The total is 24677, and the order [2,3,4,0] gives 16840. So the plan is 47% worse, and node 2 is back at 22 where it could be at 16. Without edge 1 the plan gets 16840, so offering a spare edge did the harm.
   - One crew, importance [0,0,363,791], edges (0,1,14) (1,2,16) (1,3,19) (2,3,19) (0,2,16). The total is 43890, and the order [4,3,0] gives 33493, so the plan is 31% worse.
3. **Adding one job can improve a `locally_best` replan.** Importance [1,1,1,1], edges (2,3,7) (0,1,7) (0,3,4) (1,2,7). Now is 3, crews arrive at 9, 0 and 0, and crew 2 began edge 3 at 1. The plan is [2,0] with total 35, and [1,2,0] gives 32. Edge 1 closes a ring with the job under way, so a user may read the README's "adding one that goes round a job under way" as covering it. The tests leave it out on purpose, since it finishes after that job. In every such case seen, the added job made another one needless.
4. **Replanning when nothing has changed can give a worse plan than carrying on,** and no page says so. It happened in 21 of 40 meshes of 60 nodes with four crews, by up to 0.6%, and in 16 of 500 of 15 nodes with three, by up to 1.3%. A dispatcher can check the old order with `Schedule.from`.
5. **An `effort` of `Int.max_value()` panics,** though it's the natural way to ask for no limit.
6. **An old program that takes a `Situation` apart without `..` no longer compiles.** This is the second open question in NOTES.md.
