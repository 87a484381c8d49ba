# Notes

## Open questions
- **Which samples does a starter's gain come from?** The spec only says so for the total. Here the gains come from the fresh samples too, so they add up to the reach and aren't flattered by the choice. Each starter also reports how many of the choosing samples it newly covered.
- **Is a link that's added twice one link or two?** Here it's two, each with its own try, as for two groups that share both a newsletter and a meeting. So a row that's repeated by mistake turns a chance of 0.5 into 0.75, with no warning. It could be refused instead.
- **May the reach come out below the number of starters?** Here it may, since the estimate isn't adjusted. With the default options, three starters among 300,000 unlinked nodes can get "0, from 0 to 11", though they surely reach 3. Raising the figures to the number of starters would look right, but would overstate the reach on average.
- **Should too few choosing samples be refused, or made up for?** Here the count is fixed, and a small `newly_covered` is the only sign. With the default options, in a million nodes where news soon dies out, each starter wins on fewer than ten samples, so luck largely chooses them. Drawing more as needed would make the time harder to predict.
- **Should a call have a memory limit?** Here it has none. With the default options and everyone eligible, a call takes about 60 KB for each node whose news catches on, so a large network can use up a machine's memory. A limit in `Options` could refuse the call instead.

## Rules that must always hold
1. Each starter covers the most still-uncovered samples of any eligible node that's left. A tie goes to the node that was added first.
2. I get as many starters as I asked for, or a refusal. Nobody is chosen twice, and nobody that I ruled out is chosen.
3. A link is tried at most once per sample.
4. A sample holds just the nodes that would have reached its target.
5. The reach that I'm told comes from samples that played no part in choosing the starters.
6. The error range holds the true reach at least as often as its confidence says.
7. The same nodes and links in the same order, with the same options and seed, give me the same answer on any number of cores.
8. A request that can be met is never refused, and a refusal names something that really is wrong.
9. No input crashes or hangs my program, as long as there's enough memory.
10. No samples are kept for a node that I ruled out.

## Other rules
- Names are compared exactly, so "Choir" and "choir" are two nodes.
- Every node counts as one toward the reach, whether or not it's eligible.
- A link from a node to itself is accepted, and spreads nothing.
- A link that's refused adds neither of its nodes.
- A name that's repeated in a list of starters or eligible nodes counts once. An empty `eligible` list allows nobody.
- Once every sample is covered, the remaining starters are the earliest eligible nodes that are left.
- No starters reach exactly 0, even in an empty network.
- Adding the same links in another order draws other samples, as another seed would. Close rivals may then change places.
- Each sample count is from 1 to 2^32. `estimate_reach` refuses a bad `choosing_samples` too, though it draws none.
