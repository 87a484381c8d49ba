# Notes

## Rules that must always hold
1. Nobody is chosen twice, and I'm never sent to a node that I ruled out or that's already told.
2. Each starter covers the most still-uncovered samples of any node that can still be chosen. A tie goes to the larger node, and between equal sizes to the one that was added first. That's so even where the tied nodes cover nothing.
3. If I ask for a number of starters, I get that many, or a refusal. A request that can be met is never refused, and a refusal names something that really is wrong.
4. Every person is as likely a target as any other, so a node of size 0 never is one.
5. A sample holds just the nodes that would have reached its target, and tries each link at most once.
6. The gains and the reach that I'm told come from samples that played no part in choosing the starters, or how many there are. No starter gets credit for people whom the told nodes would have reached anyway.
7. Each error range holds its true figure at least as often as its confidence says.
8. A plan for a goal has just the starters, gains and figures that I'd get by asking for a round with that many starters.
9. A plan for a goal adds no starter beyond my limit, none that covers no new sample, and none once the people who are certain to hear come to the goal, which is then met. One that isn't met is at my limit, or has no eligible node left that covers a new sample.
10. At a confidence of 0.95, a plan is met yet truly short at most 1 time in 20, and likewise for other confidences.
11. The same nodes and links in the same order, with the same sizes, told nodes, options and seed, give me the same answer on any number of cores.
12. A program that was written before there were sizes and told nodes still compiles, and gets the same answers for each seed. A new case in `Problem`, or a new field in a public record, would break it.
13. No input crashes or hangs my program, as long as there's enough memory.
14. No samples are kept for a node that I ruled out.

## Other rules
- Names are compared exactly, so "Choir" and "choir" are two nodes.
- A name that's repeated in a list of starters, eligible nodes or told nodes counts once. An empty `eligible` list allows nobody.
- A node's size counts toward the reach, whether or not it's eligible.
- A link from a node to itself is accepted, and spreads nothing.
- A link that's added twice is two chances, so a repeated 0.5 acts as 0.75.
- Only a chance of exactly 1 makes a node certain to hear, however close to it another chance is.
- Adding the same links in another order draws other samples, as another seed would, and so does changing a size. Close rivals may then change places.
- Each sample count is from 1 to 2^32. Estimating refuses a bad `choosing_samples` too, though it draws none.
- If several things are wrong, the refusal is for the first of these: the goal, the limit, `choosing_samples`, `measuring_samples`, the confidence, my own starters, the told names, the eligible names, and the number of starters. `set_size` refuses an unknown name before a bad size.
