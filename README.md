# wordofmouth
Chooses whom to tell first, so that news travels far. You give it a network, the number of people in each node, the chance that each link passes something on, and a number of starters. It returns the starters, the gain from each, and the people that they reach, with an error range. If you say whom you've told already, it counts the people who will hear and otherwise wouldn't. If you give it a goal in people, it finds how many starters that takes.

Add the package with `stet add DIR local/wordofmouth`, where DIR is this folder.

```stet
import local/wordofmouth { Network }

fn main() {
  var town = Network.new()
  town.add_link("School", "Scouts", 0.8)  // The school tells the scouts 8 times in 10.
  town.add_link("School", "Swim team", 0.5)
  town.add_link("Scouts", "Swim team", 0.5)
  town.add_link("Choir", "Garden club", 0.6)
  sizes = [("School", 400), ("Scouts", 50), ("Swim team", 40), ("Choir", 30), ("Garden club", 20)]
  for (name, people) in sizes { town.set_size(name, people) }

  first = town.choose_starters(1)
  for starter in first.starters { Console.print("{starter.name} adds {starter.gain.to_fixed(0)}") }

  // The second round allows for whom the first has told.
  second = town.choose_round(2, told: first.starters.map(starter => starter.name))
  for starter in second.starters { Console.print("{starter.name} adds {starter.gain.to_fixed(0)}") }
  added = second.reach.added
  Console.print("The second round adds {added.low.to_fixed(0)} to {added.high.to_fixed(0)} people")
  Console.print("Both rounds reach about {second.reach.total.estimate.to_fixed(0)}")

  // How many visits does it take for 500 people to hear?
  plan = town.choose_for_goal(500, limit: 4)
  if plan.is_met { Console.print("A goal of 500 takes {plan.starters.size} visits") }
}
```
```text
School adds 469
Choir adds 41
Swim team adds 12
The second round adds 52 to 54 people
Both rounds reach about 522
A goal of 500 takes 2 visits
```
demo/main.stet is a longer example. Build it with `stet build demo/main.stet -o tmp/demo`.

| Call | What it does |
|-|-|
| `add_link(from, to, chance)` | Adds a one-way link, and either node if it's new. The chance is from 0 to 1. |
| `add_node(name)` | Adds a node that may have no links. |
| `set_size(name, size)` | Sets the number of people who hear when the node does, from 0 to 1,000,000,000. It's 1 until set. |
| `size_of(name)` | Returns that number. |
| `names()` | Lists the nodes, in the order that they were added. |
| `choose_starters(count, eligible, options)` | Returns a `Plan`. Pass `eligible: ["Choir", "Scouts"]` to choose among just those. Only `count` is needed. |
| `estimate_reach(starters, options)` | Returns the `Reach` of starters that you picked, to compare with a plan's. |
| `choose_round(count, told, eligible, options)` | Chooses starters when the `told` nodes are told anyway. Returns a `RoundPlan`, which has the starters and their `RoundReach`. |
| `choose_for_goal(goal, limit, told, eligible, options)` | Chooses starters until the total reach comes to `goal` people. Returns a `GoalPlan`, which has a round's `starters` and `reach`, and `is_met`. Only `goal` and `limit` are needed. |
| `estimate_round(starters, told, options)` | Returns the `RoundReach` of starters that you picked. One that's already told is as if left out. |

Told nodes hear for certain, and pass the news on as starters do. They're never chosen, and don't count as eligible. A `RoundReach` has three figures, each a `Reach` with its own error range: `told` is what the told nodes reach alone, `added` is what the starters add, and `total` is both. The first two estimates add up to the third, and the starters' gains to the second.

Every figure counts people, by adding up the sizes of the nodes that hear. So **someone who's in two groups counts twice**. A node of size 0, such as a newspaper, still passes news on and can be a starter.

A call fails with a `Problem` for an unknown name, a number that's out of range, or more starters than eligible nodes. A size that's out of range has a type of its own, `BadSize`, and a negative goal or limit has `BadGoal`. To change an option, import `Options` too, and write `town.choose_starters(2, options: Options { seed: 7 })`.

| In `Options` | Default | What it sets |
|-|-|-|
| `choosing_samples` | 100,000 | How well close rivals are told apart. |
| `measuring_samples` | 100,000 | The width of the error range. Four times as many about halve it. |
| `confidence` | 0.95 | How often the range holds the true reach, at the least, and how sure a plan has to be of its goal. |
| `seed` | 0 | Which samples are drawn. The same input and seed give the same answer. |

## Goals
A plan for a goal is just the round with that many starters. The people whom the told nodes reach count toward the goal, so it may need no starters. It stops for its goal as soon as either of these is so:

- **The people who are certain to hear come to the goal.** They're those in the told nodes, the starters, and all that these reach by links of chance 1. Each node counts once.
- **The stopping samples show it at your confidence:** the low end of their error range comes to the goal. They're a third set, since a plan that stopped by the total it reports would tend to end on a lucky one, and its range would miss too often.

The goal is then met, whatever the reported total says, so **the total's estimate can be below a goal that's met**. A plan also stops at your limit, or when no eligible node that's left covers a new sample. It's then met only if the total's whole range is at or above the goal. Falling short isn't a refusal, so look at `is_met`.

At a confidence of 0.95, a plan is met yet truly short at most 1 time in 20, and likewise for other confidences. So **in a close call a plan leans to more visits, or at your limit to "not met"**. There are as many stopping samples as the smaller of the two sample counts. Raise both for a closer stop, above all if the goal is a tiny part of the audience.

A plan has no more starters than choosing samples, since each has to cover a new one. So **"not met" with visits to spare may only mean that you need more `choosing_samples`**. Among a million unlinked people, a goal of 200,000 stops at 95,143 starters, and it's met with a million choosing samples.

## How it works
A *sample* is a random target, and everyone whose news would have reached it. The target is the node of a random person, so it's drawn exactly in proportion to size. The sample is found by following links backward from the target, and trying each one once. A node that's in many samples reaches many targets, so each starter is the eligible node that covers the most samples that the told nodes and the earlier starters don't. A tie goes to the larger node, and between equal sizes to the one that was added first, even where the tied nodes cover nothing. **Size is only a guess at who adds more**: the larger node's people may be sure to hear anyway, and the smaller may have better links. The greedy choice is good, but it isn't always the best possible set.

Those samples flatter the starters that they chose, so the gains and the reach are measured on fresh ones. The reach is the number of people who hear the news *on average*, including the starters' own. Estimates aren't adjusted, so **one can fall below the starters' own sizes**, most of all when they're a tiny part of the audience. Each range is a Clopper-Pearson interval, and only allows for the luck of sampling. It doesn't allow for wrong chances, or say how much one telling differs from the next.

## Large networks
Sampling uses all cores. If a starter's `newly_covered` is only a few dozen, luck had a large part in choosing it, so raise `choosing_samples`. That's likelier in a later round, since samples that hold a told node are of no use in choosing. Time and memory grow with the number of samples and their size, so where news reaches much of a large network, lower both sample counts. Samples are only kept for eligible nodes, so a short `eligible` list saves most of the memory, though not the time. Nothing limits the memory that's used, unless you make the call inside `tasks.isolated` with `limits`.

These random networks have ten links for each node, like those in bench/main.stet. The times are for choosing and measuring on four cores, with every node eligible. With 20 eligible nodes, the last takes 0.05 GB.

| Nodes | Reach | Starters | Samples of each kind | Time | Peak memory |
|-:|-:|-:|-:|-:|-:|
| 1,000,000 | 3% | 1,000 | 1,000,000 | 1.1 s | 0.5 GB |
| 2,000 | 95% | 50 | 100,000 | 2.4 s | 0.1 GB |
| 100,000 | 59% | 50 | 10,000 | 12 s | 0.5 GB |
| 100,000 | 59% | 50 | 100,000 | 102 s | 3.5 GB |

With uneven sizes and 5,000 nodes told, the first takes about a tenth longer. Sizes cost a few milliseconds a call for a million nodes, and up to about 20 ns a sample on four cores, which only shows where there are hardly any links.

A plan for a goal takes up to about twice the time and memory of a round with as many starters, whatever its limit. There are two exceptions. One is a plan that has no starters because no eligible node covers a new sample. Finding that out takes the time of choosing, which a round with no starters skips. The other is where millions of links of chance 1 lead on from the told nodes and starters. Counting who's certain follows each of those once, at about 10 ns a link, however few samples you ask for.

## What's proved
The rules for starters, figures and goals are proved of the samples that were drawn. How close those come to the true reach is only tested.

- **The network.** `add_link` adds just the link that you gave, in that direction and with that chance, and keeps all the others. A new name goes at the end of `names()`. A link that's refused changes nothing.
- **Sizes.** A new node's size is 1. `set_size` changes just that node's size, or nothing if it's refused, and `size_of` returns it. Adding a node or a link keeps every size.
- **The starters.** A plan for a number of starters has just that many, all different, all from your `eligible` list, and none already told. In the plan's order, each covers the most still-uncovered choosing samples of any eligible node that's left, and `newly_covered` is that number. A sample that holds a told node is covered from the start. A tie goes to the larger node, and between equal sizes to the one that was added first.
- **The gains.** A starter's gain is the number of people, times the share of the measuring samples that hold it and no told node or earlier starter. So it gets no credit for a sample that holds a told node.
- **The figures.** Each estimate is the number of people, times a share of the measuring samples. `told` counts those that hold a told node, `added` those that hold a starter and no told node, and `total` (or a plain `Reach`) those that hold either. Its range comes from the same count and your confidence, by a formula that's only tested.
- **Exact zeros.** `told` is exactly 0, range included, if nobody is told. So is `added` if there are no starters or they're all told already, and so is every figure if every size is 0.
- **A plan for a goal.** It has just the starters, gains and figures of a round with that many starters. There are no more than your limit, and each covers a new choosing sample.
- **Where it stops.** It stops as soon as the people who are certain to hear come to the goal, or enough stopping samples are covered, and before that only at your limit or when no eligible node covers a new sample. The count of who's certain is exact. How many samples are enough comes from the formula for a range, which is only tested. Those samples aren't the ones behind the reported total. A plan can have visits that it doesn't need, and other starters might do it in fewer.
- **Whether it's met.** It's met just when it stopped for its goal, or the low end of the total's range comes to the goal. So a goal that's certain is always met, and a plan that isn't met is at your limit or has no eligible node left that covers a new sample. A goal of 0 is met with no starters, and one above the number of people is never met. How often a goal that's met is truly reached is only tested.
- **Targets.** A sample draws a number below the number of people, and its target is that person's node. Each node has exactly as many of those numbers as its size, so a node of size 0 is never a target. That each number is as likely as any other is up to Stet's `random`, and is only tested here.
- **Fresh samples.** Each sample has a random stream of its own, and draws its target from it. So no measuring sample shares a stream with a choosing sample or a stopping sample.
- **One sample.** It tries no link twice. Given how those tries came out, it holds just the nodes that would have reached its target. How a try is decided is only tested.
- **Refusals.** A call is refused exactly when a chance, a size, an option, a count, a goal or a limit is out of range, a name is unknown, or too few nodes are eligible for the count that you asked for. The failure names something that really is wrong.
- **No crashes.** No input makes a call panic or run forever. That assumes that memory doesn't run out, and says nothing about how long a call takes. About 50 checks of indexes and ranges are still compiled in, but are proved never to fail.

The proofs take Stet's own libraries as given, including that a parallel loop gives a plain loop's result. `stet add` proves the claims again, which takes about 40 seconds the first time.

## What's only tested
- That a try is a single draw from its sample's stream, that targets and tries have the right odds, and that different streams behave independently. Gains and figures are compared with exact answers for small networks, and whole plans, rounds and plans for a goal with a plain version that draws its own samples.
- That each range holds the truth as often as it says, and lies around the estimate. For a goal, also that stopping doesn't spoil the range, and that it comes at about the right number of starters.
- That the stopping samples are enough just when the low end of their range comes to the goal, and that a plan is met yet truly short no more often than your confidence allows.
- That the gains add up to what the starters add, and `told` and `added` to `total`, apart from rounding. The counts behind them are proved to.
- That the number of cores doesn't change the answer.
- That a program written before there were sizes and told nodes still compiles, and gets the same answers. old_program/ is one.
- The wording of each `Problem`, and of `BadSize` and `BadGoal`.
