# Notes

## Open questions
There are none.

## Rules that must always hold
1. Each starter covers the most still-uncovered samples of any eligible node that's left. A tie goes to the larger node, and between equal sizes to the one that was added first. That's so even where the tied nodes cover nothing.
2. If I ask for a number of starters, I get that many, or a refusal. Nobody is chosen twice, and nobody that I ruled out is chosen.
3. A link is tried at most once per sample.
4. A sample holds just the nodes that would have reached its target.
5. The gains and the reach that I'm told come from samples that played no part in choosing the starters, or how many there are.
6. Each error range holds its true figure at least as often as its confidence says.
7. The same nodes and links in the same order, with the same sizes, told nodes, options and seed, give me the same answer on any number of cores.
8. A request that can be met is never refused, and a refusal names something that really is wrong.
9. No input crashes or hangs my program, as long as there's enough memory.
10. No samples are kept for a node that I ruled out.
11. I'm never sent to a node that's already told, and no starter gets credit for people whom the told nodes would have reached anyway.
12. Every person is as likely a target as any other, so a node of size 0 never is one.
13. A program that was written before there were sizes and told nodes still compiles, and gets the same answers for each seed. A new case in `Problem`, or a new field in a public record, would break it.
14. A plan for a goal has just the starters, gains and figures that I'd get by asking for a round with that many starters.
15. A plan for a goal never has more starters than my limit, or one that covers no new sample.
16. Once the people who are certain to hear come to the goal, no starter is added, and it's met.
17. A plan for a goal that isn't met is at my limit, or has no eligible node left that covers a new sample.
18. At a confidence of 0.95, a plan is met yet truly short at most 1 time in 20, and likewise for other confidences.

## Other rules
- Names are compared exactly, so "Choir" and "choir" are two nodes.
- A node's size counts toward the reach, whether or not it's eligible.
- A size that's refused changes nothing. If the name is unknown too, the refusal is for the name.
- A link from a node to itself is accepted, and spreads nothing.
- A link that's added twice is two chances, so a repeated 0.5 acts as 0.75.
- Only a chance of exactly 1 makes a node certain to hear, however close to it another chance is.
- A link that's refused adds neither of its nodes.
- A name that's repeated in a list of starters, eligible nodes or told nodes counts once. An empty `eligible` list allows nobody.
- A told node doesn't count toward the number eligible, even if it's listed as eligible.
- A starter of my own that's already told is as if left out.
- With nobody told, the told figure is exactly 0, range included. With no starters, so is the added one, even in an empty network.
- If every size is 0, every figure is exactly 0. A round's starters are then the earliest eligible nodes, each covering no samples, and a plan for a goal has none.
- Adding the same links in another order draws other samples, as another seed would, and so does changing a size. Close rivals may then change places.
- Each sample count is from 1 to 2^32. Estimating refuses a bad `choosing_samples` too, though it draws none.
- A negative goal or limit is refused, and so is an unknown name or a bad option, even if no starter is needed.
