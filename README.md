# wordofmouth
Chooses whom to tell first, so that news travels far. You give it a network, the chance that each link passes something on, and a number of starters. It returns the starters, the gain from each, and their total reach with an error range.

Add the package with `stet add DIR local/wordofmouth`, where DIR is this folder.

```stet
import local/wordofmouth { Network }

fn main() {
  var town = Network.new()
  town.add_link("School", "Scouts", 0.8)  // The school tells the scouts 8 times in 10.
  town.add_link("School", "Swim team", 0.5)
  town.add_link("Scouts", "Swim team", 0.5)
  town.add_link("Choir", "Garden club", 0.6)

  plan = town.choose_starters(2)
  for starter in plan.starters { Console.print("{starter.name} adds {starter.gain.to_fixed(1)}") }
  Console.print("They reach {plan.reach.low.to_fixed(2)} to {plan.reach.high.to_fixed(2)} groups")
}
```
```text
School adds 2.5
Choir adds 1.6
They reach 4.09 to 4.12 groups
```
demo/main.stet is a longer example. Build it with `stet build demo/main.stet -o tmp/demo`.

| Call | What it does |
|-|-|
| `add_link(from, to, chance)` | Adds a one-way link, and either node if it's new. The chance is from 0 to 1. |
| `add_node(name)` | Adds a node that may have no links. |
| `names()` | Lists the nodes, in the order that they were added. |
| `choose_starters(count, eligible, options)` | Returns a `Plan`. Pass `eligible: ["Choir", "Scouts"]` to choose among just those. Only `count` is needed. |
| `estimate_reach(starters, options)` | Returns the `Reach` of starters that you picked, to compare with a plan's. |

A call fails with a `Problem` for an unknown name, a number that's out of range, or more starters than eligible nodes. To change an option, import `Options` too, and write `town.choose_starters(2, options: Options { seed: 7 })`.

| In `Options` | Default | What it sets |
|-|-|-|
| `choosing_samples` | 100,000 | How well close rivals are told apart. |
| `measuring_samples` | 100,000 | The width of the error range. Four times as many about halve it. |
| `confidence` | 0.95 | How often the range holds the true reach, at the least. |
| `seed` | 0 | Which samples are drawn. The same input and seed give the same answer. |

## How it works
A *sample* is a random target, and everyone whose news would have reached it. It's found by following links backward from the target, and trying each one once. A node that's in many samples reaches many targets, so each starter is the eligible node that covers the most samples that the earlier starters don't. A tie goes to the node that was added first. This greedy choice is good, but it isn't always the best possible set.

Those samples flatter the starters that they chose, so the gains and the reach are measured on fresh ones. The reach is the number of nodes that hear the news *on average*, including the starters. Its range is a Clopper-Pearson interval, and only allows for the luck of sampling. It doesn't allow for wrong chances, or say how much one telling differs from the next.

## Large networks
Sampling uses all cores. If a starter's `newly_covered` is only a few dozen, luck had a large part in choosing it, so raise `choosing_samples`. Time and memory grow with the number of samples and their size, so where news reaches much of a large network, lower both sample counts. Samples are only kept for eligible nodes, so a short `eligible` list saves most of the memory, though not the time. Nothing limits the memory that's used, unless you make the call inside `tasks.isolated` with `limits`.

These random networks have ten links for each node, like those in bench/main.stet. The times are for choosing and measuring on four cores, with every node eligible. With 20 eligible nodes, the last takes 0.05 GB.

| Nodes | Reach | Starters | Samples of each kind | Time | Peak memory |
|-:|-:|-:|-:|-:|-:|
| 1,000,000 | 3% | 1,000 | 1,000,000 | 1.1 s | 0.5 GB |
| 2,000 | 95% | 50 | 100,000 | 2.4 s | 0.1 GB |
| 100,000 | 59% | 50 | 10,000 | 12 s | 0.5 GB |
| 100,000 | 59% | 50 | 100,000 | 102 s | 3.5 GB |

## What's proved
- **The network.** `add_link` adds just the link that you gave, in that direction and with that chance, and keeps all the others. A new name goes at the end of `names()`. A link that's refused changes nothing.
- **The starters.** A plan has just as many as you asked for, all different, and all from your `eligible` list. In the plan's order, each covers the most still-uncovered choosing samples of any eligible node that's left, and `newly_covered` is that number. A tie goes to the node that was added first.
- **The figures.** A starter's gain is the share of the measuring samples that hold it and no earlier starter, times the number of nodes. The estimate, from a plan or from `estimate_reach`, is the same for the samples that hold any starter. The range is worked out from that count and your confidence, by a formula that's only tested.
- **Fresh samples.** Each sample has a random stream of its own, and draws its target from it. So no measuring sample shares a stream with a choosing sample.
- **One sample.** It tries no link twice. Given how those tries came out, it holds just the nodes that would have reached its target. How a try is decided is only tested.
- **Refusals.** A call is refused exactly when a chance, an option or a count is out of range, a name is unknown, or too few nodes are eligible. The `Problem` names something that really is wrong.
- **No crashes.** No input makes a call panic or run forever. That assumes that memory doesn't run out, and says nothing about how long a call takes. About 30 checks of indexes and ranges are still compiled in, but are proved never to fail.

The proofs take Stet's own libraries as given, including that a parallel loop gives a plain loop's result. `stet add` proves the claims again, which takes about 15 seconds the first time.

## What's only tested
- That a try is a single draw from its sample's stream, that targets and tries have the right odds, and that different streams behave independently. Gains and reach are compared with exact answers for small networks, and whole plans with a plain version that draws its own samples.
- That the range holds the truth as often as it says, and lies around the estimate.
- That the gains add up to the estimate, apart from rounding. The counts behind them are proved to.
- That the number of cores doesn't change the answer.
- The wording of each `Problem`.
