# wordofmouth
This package chooses whom to tell first, so that news travels far. Say that a library can visit a few community groups to announce a program. You describe the groups as a network: how many people each *node* has, and the chance that each one-way *link* passes the news on. The package chooses the *starters* to tell, and estimates how many people will hear.

Add it with `stet add DIR local/wordofmouth`, where DIR is this folder. That proves its claims again, which takes about 40 seconds the first time.

## Choosing starters
```stet
import local/wordofmouth { Network }

fn main() {
  var town = Network.new()
  town.add_link("School", "Scouts", 0.8)  // The school tells the scouts 8 times in 10.
  town.add_link("School", "Swim team", 0.5)
  town.add_link("Scouts", "Swim team", 0.5)
  town.add_link("Choir", "Garden club", 0.6)
  sizes = [("School", 400), ("Scouts", 50), ("Swim team", 40), ("Choir", 30), ("Garden club", 20)]
  for (name, people) in sizes { town.set_size(name, people) }

  plan = town.choose_starters(2)
  for starter in plan.starters { Console.print("{starter.name} adds {starter.gain.to_fixed(0)}") }
  Console.print("They reach {plan.reach.low.to_fixed(0)} to {plan.reach.high.to_fixed(0)} people")
}
```
```text
School adds 469
Choir adds 41
They reach 509 to 511 people
```
A starter's `gain` is what it adds to the starters before it. The plan's `reach` is the number of people who hear *on average*, including the starters' own. It has an `estimate`, and an error range from `low` to `high`.

Every figure adds up the sizes of the nodes that hear, so **someone who's in two groups counts twice**. A node of size 0, such as a newspaper, still passes news on and can be a starter.

| Call | What it does |
|-|-|
| `add_link(from, to, chance)` | Adds a link, and either node if it's new. The chance is from 0 to 1. |
| `add_node(name)` | Adds a node that may have no links. |
| `set_size(name, size)` | Sets the number of people who hear when the node does, from 0 to 1,000,000,000. It's 1 until set. |
| `size_of(name)` | Returns that number. |
| `names()` | Lists the nodes, in the order that they were added. |
| `choose_starters(count, eligible, options)` | Returns a `Plan`. Only `count` is needed. Pass `eligible: ["Choir", "Scouts"]` to choose among just those. |
| `estimate_reach(starters, options)` | Returns the `Reach` of starters that you picked, to compare with a plan's. |

A call fails with a `Problem` for an unknown name, a number that's out of range, or more starters than eligible nodes, and then it changes nothing. A size that's out of range has a type of its own, `BadSize`.

### How it chooses
The package works from random *samples*. A sample is a *target*, which is the node of a random person, and every node whose news would have reached it. It's found by following links backward from the target, and trying each one once. A node *covers* the samples that it's in, and one that covers many reaches many people.

It first draws the *choosing samples*. Each starter is the eligible node that covers the most of those that aren't covered yet, and its `newly_covered` is that number. This greedy choice is good, but **it isn't always the best possible set**. A tie goes to the larger node, and between equal sizes to the one that was added first, even where the tied nodes cover nothing. **Size is only a guess at who adds more**: the larger node's people may be sure to hear anyway, and the smaller may have better links.

Those samples flatter the starters that they chose, so the gains and the reach come from fresh *measuring samples*. Estimates aren't adjusted, so **one can fall below the starters' own sizes**, most of all when they're a tiny part of the audience. Each range is a Clopper-Pearson interval, and **only allows for the luck of sampling**. It doesn't allow for wrong chances, or say how much one telling differs from the next.

To change an option, import `Options` too, and write `town.choose_starters(2, options: Options { seed: 7 })`.

| In `Options` | Default | What it sets |
|-|-|-|
| `choosing_samples` | 100,000 | How well close rivals are told apart. Raise it if a starter's `newly_covered` is only a few dozen, since luck then had a large part in choosing it. |
| `measuring_samples` | 100,000 | The width of the error range. Four times as many about halve it. |
| `confidence` | 0.95 | How often the range holds the true reach, at the least, and how sure a plan has to be of a goal. |
| `seed` | 0 | Which samples are drawn. The same input and seed give the same answer. |

## Later rounds
If you've told some nodes already, ask for a *round*, which counts the people who will hear and otherwise wouldn't. Add these lines to the end of `main` above.

```stet
round = town.choose_round(1, told: ["School", "Choir"])
for starter in round.starters { Console.print("{starter.name} adds {starter.gain.to_fixed(0)}") }
Console.print("Both rounds reach about {round.reach.total.estimate.to_fixed(0)}")
```
```text
Swim team adds 12
Both rounds reach about 522
```
Told nodes hear for certain, and pass the news on as starters do. They're never chosen, and don't count as eligible. A sample that holds one is covered from the start, so a later round is likelier to need more `choosing_samples`.

A round's reach is a `RoundReach`, which has three figures, each with its own range. `told` is what the told nodes reach alone, `added` is what the starters add, and `total` is both. The first two estimates add up to the third, and the starters' gains to the second.

| Call | What it does |
|-|-|
| `choose_round(count, told, eligible, options)` | Returns a `RoundPlan`, which has the starters and their `RoundReach`. |
| `estimate_round(starters, told, options)` | Returns the `RoundReach` of starters that you picked. One that's already told is as if left out. |

## Goals
If you know how many people have to hear, ask how many starters that takes, up to a limit. These lines go at the end of `main` too.

```stet
for_goal = town.choose_for_goal(500, limit: 4)
if for_goal.is_met { Console.print("A goal of 500 takes {for_goal.starters.size} starters") }
```
```text
A goal of 500 takes 2 starters
```
`choose_for_goal(goal, limit, told, eligible, options)` returns a `GoalPlan`, which has the `starters` and `reach` of the round with that many starters, and `is_met`. Only `goal` and `limit` are needed. **Falling short isn't a refusal**, so look at `is_met`. A negative goal or limit fails with `BadGoal`, and a bad name or option is refused even if no starter is needed.

The people whom any told nodes reach count toward the goal, so a plan may need no starters. It stops, and is met, as soon as either of these is so:

- The people who are *certain* to hear come to the goal. They're those in the told nodes, the starters, and all that these reach by links of chance 1. Each node counts once.
- The *stopping samples* show it at your confidence, which means that the low end of their error range comes to the goal. They're a third set, since a plan that stopped by the total it reports would tend to end on a lucky one, and its range would miss too often.

Neither goes by the reported total, so **the total's estimate can be below a goal that's met**.

Otherwise a plan stops at your limit, or when no eligible node that's left covers a new choosing sample, even if one more group would make the goal certain. It's then met only if the total's whole range is at or above the goal. So a plan has no more starters than choosing samples, and **"not met" with starters to spare may only mean that you need more `choosing_samples`**. Among a million unlinked people, a goal of 200,000 stops at 95,143 starters, and it's met with a million choosing samples.

At a confidence of 0.95, a plan is met yet truly short at most 1 time in 20, and likewise for other confidences. So **in a close call a plan leans to more starters, or at your limit to "not met"**. It can have starters that it doesn't need, and others might do it in fewer. There are as many stopping samples as the smaller of the two sample counts. Raise both for a closer stop, above all if the goal is a tiny part of the audience.

demo/main.stet is a longer example of starters, rounds and goals. Build it with `stet build demo/main.stet -o tmp/demo`.

## Time and memory
Time and memory grow with the number of samples and their size, so where news reaches much of a large network, lower both sample counts. Time goes by the links that are tried, so **a node with very many weak links into it can make small samples slow**. Samples are only kept for eligible nodes, so a short `eligible` list saves most of the memory, though not the time.

Sampling uses all cores, and nothing limits its memory. You can set a limit by making the call inside `tasks.isolated` with `limits`, but **inside `tasks.isolated`, a call runs on one core**.

These random networks have ten links for each node, like those in bench/main.stet. The times are for choosing starters and measuring them on four cores, with every node eligible. With 20 eligible nodes, the last takes 0.05 GB.

| Nodes | Reach | Starters | Samples of each kind | Time | Peak memory |
|-:|-:|-:|-:|-:|-:|
| 1,000,000 | 3% | 1,000 | 1,000,000 | 1.1 s | 0.5 GB |
| 2,000 | 95% | 50 | 100,000 | 2.4 s | 0.1 GB |
| 100,000 | 59% | 50 | 10,000 | 12 s | 0.5 GB |
| 100,000 | 59% | 50 | 100,000 | 102 s | 3.5 GB |

- **Sizes and told nodes** add little. With uneven sizes and 5,000 nodes told, the first row takes about a tenth longer. Sizes cost a few milliseconds a call for a million nodes, and up to about 20 ns a sample, which only shows where there are hardly any links.
- **A goal** takes up to about twice the time and memory of a round with as many starters, whatever its limit. It can take longer in two cases. Finding that no eligible node covers a new sample takes the time of choosing, which a round with no starters skips. And counting who's certain takes about 10 ns for each link of chance 1 that it follows, however few samples you ask for, which shows where there are millions.

## What's proved
These are proved of the samples that were drawn. How close those come to the true reach is only tested.

- **The network.** A call adds just the node or link that you gave, or sets just that size, and keeps everything else. A new node goes at the end of `names()` with size 1, and a call that's refused changes nothing.
- **Samples.** Each has a random stream of its own, so the three sets share none. It draws a number below the number of people, and each node is the target for exactly as many of those numbers as its size. It tries no link twice, and given how those tries came out, it holds just the nodes that would have reached its target.
- **Starters.** You get just as many as you asked for, all different, all eligible and none already told. Each is the one that "How it chooses" describes, ties included, and its `newly_covered` is right.
- **Gains and figures.** Each estimate is the number of people, times a share of the measuring samples. A gain counts those that hold its starter and no told node or earlier starter. `told` counts those that hold a told node, `added` those that hold a starter and no told node, and `total` (or a plain `Reach`) those that hold either. Each range is worked out from the same count and your confidence.
- **Exact zeros.** `told` is exactly 0, range included, if nobody is told. So is `added` if there are no starters or they're all told already, and so is every figure if every size is 0.
- **Goals.** A plan for a goal has just the starters, gains and figures of a round with that many starters. It stops just where "Goals" says, and is met just when that says, given the number of stopping samples that it takes to show the goal. The count of who's certain is exact. A goal of 0 is met with no starters, and one above the number of people is never met.
- **Refusals.** A call is refused exactly when a chance, a size, an option, a count, a goal or a limit is out of range, a name is unknown, or too few nodes are eligible for the count that you asked for. The failure names something that really is wrong.
- **No crashes.** No input makes a call panic or run forever. That assumes that memory doesn't run out, and says nothing about how long a call takes. About 50 checks of indexes and ranges are still compiled in, but are proved never to fail.

The proofs take Stet's own libraries as given, including that a parallel loop gives a plain loop's result.

## What's only tested
- **The odds.** A try is a single draw from its sample's stream, targets and tries have the right odds, and different streams behave independently. Gains and figures are compared with exact answers for small networks, and whole plans with a plain version that draws its own samples.
- **The formula for a range.** Each range lies around its estimate, and holds the truth as often as it says, even in a plan that stopped for a goal.
- **How many stopping samples show a goal.** They're enough just when the low end of their range comes to it. A plan stops at about the right number of starters, and is met yet truly short no more often than your confidence allows.
- **The sums.** The gains and the estimates add up, apart from rounding. The counts behind them are proved to.
- **The cores.** Their number doesn't change the answer.
- **Older programs.** One that was written before there were sizes and told nodes still compiles, and gets the same answers. old_program/ is one.
- **The wording of a refusal,** and which one you get if several things are wrong.
