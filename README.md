# What to Repair First

After a storm, a slow repair may be worth doing first because of everything behind it. This Stet package takes a network's working and broken edges, its sources and an importance for each node, and tells your crews what to repair in which order. It aims for the least total delay, which is the sum of each node's importance times the time that it comes back.

For one crew on a tree it finds the best order. For a mesh or for several crews it searches for a good one.

## A first plan
Add the package to your program with `stet add PATH/TO/THIS/FOLDER local/repair`.

```stet
import local/repair { Edge, Network, Plan }

fn main() {
  // Node 0 is a substation, 1 a farm, 2 a hospital and 3 a village.
  network = Network.new(
    importance: [0, 1, 50, 5],
    edges: [Edge.broken(0, 1, repair_time: 6), Edge.working(1, 2), Edge.broken(0, 3, repair_time: 2)],
    sources: [0],
  )

  plan = Plan.of(network, crews: 1)
  for job in plan.schedule.jobs {
    Console.print("crew {job.crew} repairs edge {job.edge} from {job.start} to {job.finish}")
  }

  if plan.schedule.restored_at[2] is some(hour) { Console.print("the hospital is back at {hour}") }
  Console.print("total delay {plan.schedule.total_delay}, {plan.quality}")
}
```
```text
crew 0 repairs edge 0 from 0 to 6
crew 0 repairs edge 2 from 6 to 8
the hospital is back at 6
total delay 346, optimal
```
Nodes, edges and crews are numbered from 0. Edges work in both directions, and one that's yet to be built counts as broken. A crew may start on any edge, with no time for travel.

A schedule lists its `jobs` in the order that they start. A node's `restored_at` is 0 if it never lost its supply, and none if it has no importance and is left cut off. [demo/main.stet](demo/main.stet) goes further, with two crews and a line that could be built. Run it with `stet run demo/main.stet`.

| Call | What it does |
|-|-|
| `Network.new(importance, edges, sources)` | It checks the input, or fails with a `NetworkError`. |
| `Plan.of(network, crews, effort)` | It plans for one crew, unless you give more. If no repairs could reach some nodes, it fails with `CutOff`, which names them. Give those an importance of 0 to plan for the rest. |
| `Schedule.of(network, order, crews)` | It works out an order of your own, giving each edge in turn to the crew that's free first. It can fail with `CutOff` or an `OrderError`. |
| `Plan.from(network, situation, effort)` | It plans from partway through, and can also fail with a `SituationError`. |
| `Schedule.from(network, situation, order)` | It works out your own order of the new jobs, even needless ones. It refuses a begun edge as `already_begun`. |

A plan's `quality` is one of these:
- `optimal` means that no schedule from the same situation does better. One crew gets this on a tree with one source, or on separate trees with a source each. Only the damage that's left has to be a tree, so rings of working or begun edges are fine.
- `locally_best` means that the search found no small change that helps. A better plan may exist, unless there are only [a few jobs](#limits).
- `out_of_effort` means that the search was cut short. A larger `effort` than the default of 20,000,000 lets it go on.

## Replanning
A `Situation` has the time `now`, each crew's arrival, past or future, and the `begun` jobs in any order, each with the start that it really had. A begun job's edge stays broken in the network, so report an overrun by correcting its repair time. Newly found damage is one more broken edge.

```stet
import local/repair { BegunJob, Edge, Network, Plan, Situation }

fn main() {
  // At hour 3, edge 0 turns out to need 9 hours in all, and a second crew is due at hour 4.
  edges = [Edge.broken(0, 1, 9), Edge.working(1, 2), Edge.broken(0, 3, 2)]
  network = Network.new([0, 1, 50, 5], edges, sources: [0])
  situation = Situation { now: 3, arrivals: [0, 4], begun: [BegunJob { edge: 0, crew: 0, start: 0 }] }
  for job in Plan.from(network, situation).schedule.jobs {
    Console.print("crew {job.crew} repairs edge {job.edge} from {job.start} to {job.finish}")
  }
}
```
```text
crew 0 repairs edge 0 from 0 to 9
crew 1 repairs edge 2 from 4 to 6
```
The schedule covers the whole outage, so it lists every begun job first, and its times count from 0. A crew is free at the latest of now, its arrival and the finishes of its begun jobs. A free crew may go round a slow job by other edges.

To send crews home, add their numbers to the situation, as in `released: [1]`, and leave their arrivals and begun jobs as they are. A released crew finishes a job that's under way, and gets no new one. The last crew's plan on a tree may not be `optimal` if a released one is still at work when it's free. In random trials on trees of 30 to 2,000 nodes, about one in three was.

A `SituationError` holds the jobs or the crew at fault.

| Case | When |
|-|-|
| `no_crew` | There are no arrivals. |
| `negative_now`, `negative_arrival`, `negative_start` | A time is negative. |
| `edge_unknown`, `edge_not_broken`, `begun_twice`, `crew_unknown` | A begun job's edge or crew is wrong. |
| `starts_after_now`, `starts_before_arrival` | A job couldn't have begun then. |
| `overlap` | Two jobs of one crew overlap. One may start just as another finishes. |
| `too_late` | The latest of now and the arrivals, plus all the repair times, is more than an Int holds. |
| `released_unknown` | A released number isn't a crew's. |
| `all_released` | No crew is left, even if no work is. |

## Carrying on
**A replan can be worse than carrying on with the old order, even if nothing has changed, and also after releasing crews.** It isn't told the old order, and its search starts afresh. It has been 5% worse with nothing changed, and 14% after half the crews were released. That can't happen if the replan is `optimal`, or is for [a few jobs](#limits). Otherwise, work out the rest of the old order from the same situation, and keep the better one:

```stet
import local/repair { BegunJob, CutOff, Edge, Network, Plan, Schedule, Situation }

// The rest of the schedule that the crews are following, unless a replan is better.
fn carry_on_or_replan(network: Network, situation: Situation, current: Schedule) -> Schedule {
  replan = Plan.from(network, situation).schedule
  begun = Set.of(situation.begun.map(job => job.edge))
  rest = current.jobs
    .map(job => job.edge)
    .filter(edge => not begun.has(edge) and network.edges[edge].repair_time is not none)

  // After new damage, the old order may no longer reach every node.
  carried_on = Schedule.from(network, situation, rest) catch CutOff(_) { return replan }
  reaches_all = carried_on.restored_at.count(time => time is none)
    == replan.restored_at.count(time => time is none)
  if reaches_all and carried_on.total_delay <= replan.total_delay { carried_on } else { replan }
}

fn main() {
  lines = [
    (0, 1, 17), (1, 2, 10), (0, 3, 3), (1, 4, 2), (2, 5, 22), (2, 6, 24), (5, 7, 2),
    (4, 8, 2), (2, 9, 24), (7, 10, 5), (5, 11, 23), (11, 7, 14), (8, 2, 3), (2, 7, 14),
  ]
  edges = lines.map(((from, to, hours)) => Edge.broken(from, to, hours))
  network = Network.new([0, 2, 1, 200, 2, 0, 5, 2, 5, 5, 200, 0], edges, sources: [0])
  first = Plan.of(network, crews: 3).schedule
  Console.print("first plan: {first.total_delay}")

  // An hour later, all has gone as planned.
  begun = first.jobs
    .filter(job => job.start < 1)
    .map(job => BegunJob { edge: job.edge, crew: job.crew, start: job.start })
  situation = Situation { now: 1, arrivals: [0, 0, 0], begun }
  Console.print("replan: {Plan.from(network, situation).schedule.total_delay}")

  kept = carry_on_or_replan(network, situation, first)
  Console.print("kept: {kept.total_delay}, by {kept.jobs[begun.size..].map(job => job.edge)}")
}
```
```text
first plan: 4589
replan: 4820
kept: 4589, by [13, 9, 3, 7, 5, 8, 6, 11]
```
Keep the edges' numbers as they were, with any new ones at the end.

## Limits
**Numbers.** Times and importances are whole numbers from 0 up, and each kind has to add up to no more than an Int holds. The total delay is an i128. Fewer than one crew or a negative effort is a panic, so check a number from outside with `CrewCount.of(n)` or `Effort.of(n)`. An effort of `Int.max_value()` sets no limit.

**A few jobs.** With the default effort or more, no order of yours beats the plan if at most seven broken edges haven't begun and at most 100 jobs finish after `now`. Even a useless broken edge counts. That holds for any crews and any size of network, though the plan may still be called `locally_best`.

**The search.** Outside that limit, `locally_best` only means that nothing is gained by exchanging one edge for another, moving one new job, swapping two, dropping one, or adding one that overtakes a job under way, as [NOTES.md](NOTES.md) defines it. Any other added job may still gain. Nothing bounds how far such a plan is from the best, and one for five nodes has been 47% worse. So an extra crew or a spare edge can make a plan worse, and with several crews so can more effort.

**Time.** With the default effort, the search finished on a grid of some 300 repairs for one crew, and of 75 for several. Beyond that, expect `out_of_effort`. These are the longest times seen on one core.

| Work | Time |
|-|-|
| One crew on a tree | 0.1 s for 100,000 broken edges, and 2.5 s for a million |
| A search with the default effort | 2.5 s for 1,000 nodes, 6 s for 100,000 and 35 s for a million |
| The same for the last crew, beside a released one | 50 s for a million nodes |
| The same with far more jobs under way than nodes | 11 s for 100,000 jobs on 100 nodes |
| A replan with effort 0, or a free crew for every job | 0.2 s for 20,000 nodes with 10,000 jobs under way, and 1.3 s for 100,000 nodes |
| Trying every order of a few jobs | 6 ms more |

## What's proved
These hold of every schedule that the package returns, with its begun and new jobs together:
- No crew does two jobs at once. Each job takes the whole repair time of a broken edge, and no edge is repaired twice.
- A node counts as restored exactly when a whole working path reaches it from a source.
- Every node of some importance is restored, and the total delay is exactly the weighted sum of the times.
- The begun jobs come first, each with the edge, crew and start that it was given, whoever is released. No new job starts before its crew is free, or goes to a released crew.

These hold of every plan:
- One crew on a tree with one source, or on separate trees with a source each, gets an `optimal` plan whatever the effort. So does the last crew, if the released ones have finished by the time that it's free.
- A plan is only called `optimal` if there's one crew for the new jobs, and no other edges, order or pauses would give it a smaller total. While a released crew is still at work, this is checked on every call, against a proved lower bound.
- A plan restores every node that repairs could reach, even one of no importance.

These hold of failures:
- A network is refused just when a number is negative, a source or an edge's end isn't a node, or a sum is too large.
- A situation is refused just in the cases of its table above.
- An order is refused with an `OrderError` just when it has an edge that's unknown, isn't broken, has begun or comes twice, and the error names the first such entry.
- Otherwise a call fails just when nodes of importance are left waiting, by your order or by any possible plan, and `CutOff` names exactly those, from the lowest up.
- Every error's case and numbers are true of the input.
- Given at least one crew and an effort of at least 0, none of the five calls panics, overflows or runs forever, so long as memory lasts.

[src/rules.stet](src/rules.stet) has the definitions, and [proved.stet](proved.stet) has the laws that compare calls.

## What's only tested
- The search's plans are only proved to keep the rules above. How good they are, and whether they're rightly called `locally_best` or `out_of_effort`, is tested. On a fixed sample of small networks, nine in ten have to be the best possible, and none may be more than 10% worse.
- No order beats the plan for a few jobs. The tests try every order on thousands of drawn networks.
- Whatever the effort, a plan has no needless new job, and repairs no edge when a quicker one that isn't begun joins the same two parts.
- One crew's plan is `optimal` when the network has rings but its damage is a tree.
- While a released crew is still at work on a tree, the last crew's plan is never worse than the order that would be best if that job were done. On small trees, nine in ten of those plans have to be `optimal`.
- Jobs are listed by start, with begun ones that tie as given, and each new one goes at once to the crew that's free first.
- A situation at hour 0, with every crew there and nothing begun, gives the same answers as none.
- The tests also check the words of refusals, which of several faults is named, how long large replans take, and that the programs on this page print what's shown.

[AGENTS.md](AGENTS.md) says where the code and the tests are.
