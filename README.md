# What to Repair First

A Stet package that orders the repair or building of edges, so that waiting nodes are connected to a source with the least total weighted delay. After a storm, a slow repair may be worth doing first because of everything behind it.

## Using it
Add it to your program with `stet add PATH/TO/THIS/FOLDER local/repair`.

```stet
import local/repair { BegunJob, Edge, Network, Plan, Situation }

fn main() {
  // Node 0 is a substation, 1 a farm, 2 a hospital and 3 a village.
  network = Network.new(
    importance: [0, 1, 50, 5],
    edges: [Edge.broken(0, 1, repair_time: 6), Edge.working(1, 2), Edge.broken(0, 3, repair_time: 2)],
    sources: [0],
  )

  plan = Plan.of(network, crews: 1)
  for job in plan.schedule.jobs {
    Console.print("crew {job.crew} repairs edge {job.edge} from {job.start} to {job.finish}")
  }

  if plan.schedule.restored_at[2] is some(hour) { Console.print("the hospital is back at {hour}") }
  Console.print("total delay {plan.schedule.total_delay}, {plan.quality}")

  // At hour 3, edge 0 turns out to need 9 hours in all, and a second crew is due at hour 4.
  var edges = copy network.edges
  edges[0] = Edge.broken(0, 1, repair_time: 9)
  corrected = Network.new(network.importance, edges, network.sources)
  begun = plan.schedule.jobs
    .filter(job => job.start < 3)
    .map(job => BegunJob { edge: job.edge, crew: job.crew, start: job.start })

  replan = Plan.from(corrected, Situation { now: 3, arrivals: [0, 4], begun })
  Console.print("replanned, with total delay {replan.schedule.total_delay}:")
  for job in replan.schedule.jobs {
    Console.print("crew {job.crew} repairs edge {job.edge} from {job.start} to {job.finish}")
  }
}
```
```text
crew 0 repairs edge 0 from 0 to 6
crew 0 repairs edge 2 from 6 to 8
the hospital is back at 6
total delay 346, optimal
replanned, with total delay 489:
crew 0 repairs edge 0 from 0 to 9
crew 1 repairs edge 2 from 4 to 6
```
[demo/main.stet](demo/main.stet) goes further, with two crews and a line that could be built. Build it with `stet build demo/main.stet -o tmp/demo`.

Nodes and edges are numbered by their positions in the lists, and crews from 0. Times and importances are whole numbers from 0 up, in any units, and each kind has to add up to no more than an Int holds. An edge that's yet to be built is a broken one. Edges work in both directions, and a crew may start on any of them, with no time for travel.

| Call | What it does |
|-|-|
| `Network.new(importance, edges, sources)` | Checks the input, or fails with a `NetworkError` that says what's wrong. |
| `Plan.of(network, crews, effort)` | Returns a `schedule` and its `quality`. If no repairs could reach some nodes, it fails with `CutOff`, which names them. Give those an importance of 0 to plan for the rest. |
| `Schedule.of(network, order, crews)` | Works out an order of your own, giving each edge in turn to the crew that's free first. It fails with `CutOff` too, or with an `OrderError` for an edge that isn't broken or comes twice. |
| `Plan.from(network, situation, effort)` | Plans from partway through. It fails as `Plan.of` does, or with a `SituationError`. |
| `Schedule.from(network, situation, order)` | Works out your own order of the new jobs. It fails as `Schedule.of` does, or with a `SituationError`. A begun edge counts as repaired, and naming one is the `OrderError` `already_begun`, whether its job is finished or under way. |

`crews` is 1 unless you give it. Less than 1 is a panic, so check a number from outside with `CrewCount.of(n)`. An `effort` below 0 is a panic too, and `Effort.of(n)` checks that. For no limit, give `Int.max_value()`, but a large search may then take a very long time.

A schedule has its `jobs` in the order that they start, `restored_at` for each node, and the `total_delay`, which is an i128. A node's time is 0 if it never lost its supply, and none if it has no importance and is left cut off.

| Quality | When | Meaning |
|-|-|-|
| `optimal` | One crew on a tree with one source. For the last one left, see [Releasing crews](#releasing-crews). | No schedule from the same situation does better. Jobs are merged by benefit per hour (Horn's rule). Only the damage that's left has to be a tree, so rings of working or begun edges are fine, and so are separate trees with a source each. |
| `locally_best` | A mesh, a tree with several sources, or several crews, even if some are only finishing a job | With [a few jobs](#a-few-jobs), no order does better. With more, nothing is gained by exchanging one edge for another, moving one new job, swapping two, dropping one, or adding one [that overtakes a job under way](#a-few-jobs). A better plan may exist, which takes some other change, or several at once. |
| `out_of_effort` | The same | The search was cut short, and this is its best so far. A larger `effort` than the default of 20,000,000 lets it go on. |

On one core, a tree of 100,000 broken edges took 0.1 s for one crew, and one of a million took 2.5 s. With the default effort, a search took up to 2.5 s on 1,000 nodes, 6 s on 100,000 and 35 s on a million. It finished on a grid of some 300 repairs for one crew, and of 75 for several. Beyond that, expect `out_of_effort`.

## A few jobs
**With the default effort or more, no order of yours has a smaller total than the plan, if at most seven broken edges haven't begun and at most 100 jobs are under way.** That goes for first plans and replans, with any crews, on a network of any size. Every broken edge that hasn't begun counts, even a useless one, and a job is under way if it finishes after `now`. Trying the orders has added up to 6 ms. The plan is still called `locally_best`, unless the table above says `optimal`.

Beyond that limit, or with less effort, a plan relies on the search, and `locally_best` rules out only some added jobs. Put one more job anywhere in the order, and see when it would finish. Then take the working edges, all the plan's new jobs, and the begun jobs that have finished by that time. If those neither join its two ends nor supply them both, it overtakes a job under way, and is sure to gain nothing. **Any other added job may still gain,** by taking the place of one of the plan's. That includes one that closes a ring with a job under way, but finishes no sooner than that does.

## Replanning
A `Situation` has the time `now`, each crew's arrival, past or future, and the `begun` jobs, finished or under way, in any order. Give each job the start that it really had. Its edge stays broken in the network and it takes the repair time given there, so report an overrun by correcting that time. Newly found damage is one more broken edge.

The schedule covers the whole outage. It lists the begun jobs first, by start and with ties as given, and then the new ones. Its times and its total still count from 0. Each new job goes to the crew that's free first and isn't released. A crew is free at the latest of now, its arrival and the finishes of its begun jobs.

A plan keeps every begun job, however useless. With several crews it may go round a slow one by other edges, if that brings a node of some importance back sooner. A replan has no needless job, whatever the effort, and leaving those out takes a few passes over any network, however its edges are listed.

With effort 0, or a free crew for every job, there's no search. A replan has then taken up to 0.2 s on 20,000 nodes with 10,000 jobs under way, and 1.3 s on 100,000 nodes. A search takes about as long as for a first plan, unless the jobs under way far outnumber the nodes (11 s for 100,000 of them on 100 nodes).

A `SituationError` says why a situation is refused, and holds the jobs or the crew at fault:

| Case | When |
|-|-|
| `no_crew` | There are no arrivals. |
| `negative_now`, `negative_arrival`, `negative_start` | A time is negative. |
| `edge_unknown`, `edge_not_broken`, `begun_twice`, `crew_unknown` | A begun job's edge or crew is wrong. |
| `starts_after_now`, `starts_before_arrival` | A job couldn't have begun then. |
| `overlap` | Two jobs of one crew overlap. One may start just as another finishes. |
| `too_late` | The latest of now and the arrivals, plus all the repair times, is more than an Int holds. |
| `released_unknown` | A released number isn't a crew's. |
| `all_released` | No crew is left, even if no work is. |

## Carrying on
**A replan can be worse than carrying on with the old order, even if nothing has changed, and also after releasing crews.** It isn't told the old order, and its search starts afresh. It has been 5% worse with nothing changed, and 14% after half the crews were released. That can't happen if the replan is `optimal`, or is for [a few jobs](#a-few-jobs). Otherwise, work out the rest of the old order from the same situation, and keep the better one:

```stet
import local/repair { BegunJob, CutOff, Edge, Network, Plan, Schedule, Situation }

// The rest of the schedule that the crews are following, unless a replan is better.
fn carry_on_or_replan(network: Network, situation: Situation, current: Schedule) -> Schedule {
  replan = Plan.from(network, situation).schedule
  begun = Set.of(situation.begun.map(job => job.edge))
  rest = current.jobs
    .map(job => job.edge)
    .filter(edge => not begun.has(edge) and network.edges[edge].repair_time is not none)

  // After new damage, the old order may no longer reach every node.
  carried_on = Schedule.from(network, situation, rest) catch CutOff(_) { return replan }
  reaches_all = carried_on.restored_at.count(time => time is none)
    == replan.restored_at.count(time => time is none)
  if reaches_all and carried_on.total_delay <= replan.total_delay { carried_on } else { replan }
}

fn main() {
  lines = [
    (0, 1, 17), (1, 2, 10), (0, 3, 3), (1, 4, 2), (2, 5, 22), (2, 6, 24), (5, 7, 2),
    (4, 8, 2), (2, 9, 24), (7, 10, 5), (5, 11, 23), (11, 7, 14), (8, 2, 3), (2, 7, 14),
  ]
  edges = lines.map(((from, to, hours)) => Edge.broken(from, to, hours))
  network = Network.new([0, 2, 1, 200, 2, 0, 5, 2, 5, 5, 200, 0], edges, sources: [0])
  first = Plan.of(network, crews: 3).schedule
  Console.print("first plan: {first.total_delay}")

  // An hour later, all has gone as planned.
  begun = first.jobs
    .filter(job => job.start < 1)
    .map(job => BegunJob { edge: job.edge, crew: job.crew, start: job.start })
  situation = Situation { now: 1, arrivals: [0, 0, 0], begun }
  Console.print("replan: {Plan.from(network, situation).schedule.total_delay}")

  kept = carry_on_or_replan(network, situation, first)
  Console.print("kept: {kept.total_delay}, by {kept.jobs[begun.size..].map(job => job.edge)}")
}
```
```text
first plan: 4589
replan: 4820
kept: 4589, by [13, 9, 3, 7, 5, 8, 6, 11]
```
Keep the edges' numbers as they were, with any new ones at the end. `Schedule.from` does every job that it's given, even one that has become needless.

## Releasing crews
To send crews home, list their numbers in the situation's `released`, in any order. Leave their arrivals and begun jobs as they are. In the example above, this releases crew 1 before it arrives, so that crew 0 repairs edge 2 from 9 to 11:

```stet
Plan.from(corrected, Situation { now: 3, arrivals: [0, 4], begun, released: [1] })
```

A released crew finishes a job that's under way, and gets no new one from `Plan.from` or `Schedule.from`. No crew's number changes, and listing one twice is the same as once. The crews that are left may do better by [carrying on](#carrying-on) with the old order than by a replan.

If one crew is left on a tree with one source, its plan is `optimal` whatever the effort, so long as the released crews have finished by the time that it's free. **If one is still at work then, the plan may not be `optimal`.** What's behind that job can't come back before it ends, and no quick rule always finds the best order. The plan is `optimal` if it meets a lower bound, and is otherwise improved locally, as for several crews. In random trials with three released crews, over 9 plans in 10 were `optimal` on trees of 7 nodes, and about 1 in 3 on trees of 30 to 2,000. That search has taken up to three times as long as a replan with no crew released (50 s on a million nodes).

## What's proved
[src/rules.stet](src/rules.stet) has the definitions, and [proved.stet](proved.stet) has the laws that compare calls.

Of every schedule that any of the calls returns, with its begun and new jobs together:
- No crew does two jobs at once. Each job takes the whole repair time of a broken edge, and no edge is repaired twice.
- A node counts as restored exactly when a whole working path reaches it from a source.
- Every node of some importance is restored, and the total delay is exactly the weighted sum of the times.
- From a situation, the begun jobs come first, each with the edge, crew and start that it was given. No new job starts before now, before its crew arrives or before that crew has finished its begun jobs.
- A released crew has no job but those that it had begun, and releasing crews changes no begun job.

Of plans, first or from a situation:
- One crew on a tree with one source always gets an `optimal` plan, whatever the effort. The same goes for separate trees with a source each. The last crew left counts as one crew here only if the released ones have finished by the time that it's free.
- A plan is only called `optimal` if there's just one crew for the new jobs, and that crew can't get a smaller total delay by any other edges, order or pauses. While a released crew is still at work, this is checked on every call, by comparing the plan with a proved lower bound.
- A plan restores every node that repairs could reach, even one of no importance.

Of failures:
- `Network.new` fails just when a number is negative, a source or an edge's end isn't a node, or a sum is too large. What its error says is true of the input.
- `Plan.of` fails just when no repairs could reach some node of importance. `CutOff` names exactly those nodes, from the lowest up.
- `Schedule.of` fails with an `OrderError` just when the order has an edge that's unknown, isn't broken or comes twice. The error names the first entry at fault, and is true of the order. Otherwise it fails just when those repairs leave nodes of importance waiting, and `CutOff` names exactly those.
- `Plan.from` and `Schedule.from` fail with a `SituationError` just in the cases of the table above, and what it says is true of the situation. Otherwise `Plan.from` fails just as `Plan.of` does, and `Schedule.from` just when `Schedule.of` would with the begun edges at the front of the order. Its `OrderError` names the first entry at fault too, and is true of the order that you gave.
- Given a `crews` of at least 1 and an `effort` of at least 0, none of the five calls panics, overflows or runs forever.

The proofs suppose that memory doesn't run out, and say nothing about how long a call takes. Of an error, they cover its case and the numbers that it holds, but not the words that it prints.

## What's only tested
- That a plan is `optimal` when the network has rings but its damage is a tree.
- How often the last crew's plan is `optimal` while a released one is still at work, and that on a tree it's never worse than the best order if that job were done.
- That jobs are listed in the order that they start, with begun ones that tie as given, and that each new one goes at once to the crew that's free first among those that are left.
- That a situation at hour 0, with every crew there and nothing begun, gives the same answers as none.
- That a plan has no needless new job, such as one whose ends are joined by the time that it finishes, and repairs no edge when a quicker one joins the same two parts.
- That no order beats the plan for [a few jobs](#a-few-jobs). The tests try every order against it, on thousands of drawn networks and situations.
- That the two programs above print what they're shown to, by [test/readme.sh](test/readme.sh).
- How long a replan takes. [test/under_way.stet](test/under_way.stet) times some 90 networks with up to 10,000 jobs under way.
- All that the search does to find a good plan, and whether it's rightly called `locally_best` or `out_of_effort`. The proofs only show that its plan is sound and complete. The tests cover its starts, its exchanges and moves for one crew and for several, its ways round jobs under way, and how it spends its effort. On small networks they use just under the default effort, so that the plan is the search's own.
- How good the search's plans are. Nothing bounds that, even on a small network: with less than the default effort, a `locally_best` plan for four or five nodes has been 47% worse than the best with two crews, and 31% with one ([REVIEWS.md](REVIEWS.md) has the cases). So an extra crew or a spare edge can make a plan worse, and with several crews so can more effort. On a fixed sample of networks of six or seven nodes, the tests ask that nine of the search's plans in ten are the best possible, and that none is more than 10% worse. [test/effort.stet](test/effort.stet) fails if the plans for four grids of up to 1,600 nodes get any worse than they are now.
