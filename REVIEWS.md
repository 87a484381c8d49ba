# Reviews

## 2027-01-09, at aa0488f
Options are the defaults unless they're given. *The town* is the ticket's: add School (400), Scouts (50) and Choir (30) in that order, and School tells Scouts with chance 0.8. *The million* is 1,000,000 nodes of size 1 with no links, where n starters reach exactly n people.

### What I tried
Through a built caller, I ran 3,000 small random networks against their exact reach. They had loops, repeated links, ties, sizes of 0 and a billion, repeated and empty lists, 1 to 20,000 samples, and the extreme seeds, goals and limits. Each plan for a goal equaled its round, the figures added up, the ranges missed under 1% of the time, and one core agreed with four. On the million, the range missed for 29 of 600 seeds, as it may. I also tried goals at and beside a known reach, refusals, a chain of 200,000, a hub with a million links, a memory limit, and the time of goals against rounds (1.5 to 2 times, but see 4 below). Nothing panicked.

### Bug: a plan gives up on a goal that it can meet, with its limit unspent
| Input | Right answer | What it did |
|-|-|-|
| The town, `choose_for_goal(80, limit: 3, told: ["Choir", "Scouts"])` | No starters, and met, since the told groups have exactly 80 people. Going by the estimate, School and met would also do. | **No starters, and not met**, with a total of 78.88 (77.78 to 79.99). Goals of 79 and 81 are both met. |
| The million, `choose_for_goal(2000, limit: 5000)` | About 2,000 starters, and met. | **1,878 starters, and not met**, with a total of 1,550 (1,316 to 1,814). A round of 2,500 reports 2,060. |

The ticket lets a plan fall short only at its limit, or when no eligible node covers a new sample. Neither is so here, and the plan itself says that the goal isn't reached. The user is told "not met" of a goal that they can afford, and a higher limit can't help.

README.md admits this as luck, "about one time in 12", but it isn't among the open questions in NOTES.md. I count it as a bug because it's wrong by the true reach and by the reported one. That rate is over seeds (46 of 600 on the million). With the default seed, **all 15 goals from 500 to 4,000 in steps of 250** fail this way there. With 10,000 unlinked groups of 100, a goal of 2,000 and a limit of 1,000, it's 13 of 300 seeds, and 162 of 300 with `choosing_samples: 1000`.

### For the owner to decide
README.md or NOTES.md names the first four.
1. **Visits that aren't needed.** In the town, `choose_for_goal(450, limit: 3, told: ["School", "Scouts"])` sends me to Choir. The told groups have exactly 450 people, the plan's own told figure is 450.49, and with a limit of 0 the goal is met. The ticket says that there are then no starters. Half of all seeds add the visit. With a told city of 500,000, 5,000 unlinked groups of 100, a goal of 500,000, a limit of 1,000 and seed 6, it's 22 visits.
2. **"Met" when it's far from met.** On the million, a goal of 10 is met by one starter, with an estimate of 0. With the 10,000 groups of 100 and `measuring_samples: 1000`, a goal of 2,000 is met by 7 groups (700 people), again with an estimate of 0.
3. **A higher confidence makes "met" easier**, since it goes by the top of the range. In the town, a goal of 30 with Choir told is met at 0.95 and not at 0.5. The bug's first case is met at 0.99. A careful user would expect the opposite.
4. **A plan that finds nobody to add** took 3.8 times as long as a round of 0 (8.6 s and 2.3 s). The ticket asks for about twice at most.
5. **Time depends on the links that are tried,** and README.md only names the samples' number and size. A newspaper of size 0 tells each of a million nodes with chance 0.5, and hears from each with chance 0.000001. Samples then hold about two nodes, but a round of 5 takes 92 s.

## 2027-01-09, at bbb0d7e
**I found no new bug.** The code hasn't changed since the review above, so its bug is still open. The town and the million are as above.

### What I tried
I used callers that I didn't commit, and looked where that review didn't.
- **Old answers.** On 3,000 random networks and one of 500,000 nodes, the older calls print just what they did before sizes (69c7f3c) and before goals (f10bca2), refusals included. The large one is as fast.
- **Campaigns.** In 100 towns of 300 groups, three rounds of 5 chose the same starters as one plan of 15. Each round's figures equaled `estimate_round`'s, and its told estimate equaled the last round's total. The totals agreed with a simulation that runs forward.
- **Fresh samples.** Over 1,500 to 20,000 seeds on each of four unlinked networks, choosing didn't bias the estimate, and one seed didn't predict the next.
- **Odd input.** Empty, Unicode and megabyte names, names with a NUL or a newline, chances and confidences that are NaN or next to a bound, a link added 1,000 times, an edited copy of a network, and 2^32 measuring samples.
- **Hard shapes.** A million starters, 999,000 told nodes, a run of a million nodes of size 0, 1,000 rings of 100 tied nodes, and ten million certain links from overlapping rivals. No call on these took over 7 s. Where I compared memory, a goal took at most 1.7 times its round's.
- **Other callers.** Sixteen tasks sharing a network, calls after one was stopped by a CPU or memory limit, and a web page that imports the package all got a plain call's answer. The page ran in a test tab, since there's no browser here.

### For the owner to decide
The tickets or NOTES.md allow the first three, but they could mislead a user.
1. **A goal that's certainly reached can be "not met".** In the town, `choose_for_goal(50, limit: 3, eligible: ["Scouts"])` gives Scouts, who are exactly 50 people, and not met, with a total of 49.37 (48.47 to 50.28). Unlike the bug above, this plan stops for an allowed reason, and its range holds the goal. It's 54 of 200 seeds, and 56 with ten times the samples, so README.md's advice to raise them doesn't help here.
2. **Beside a large node, a visit can go to a node that reaches nobody.** Add Newspaper (0), City (1,000,000), Chess club (6), Choir (30) and Scouts (50) in that order, with no links. `choose_round(3, told: ["City"])` gives Scouts, Choir and *Newspaper*, since no sample holds the club and the earliest node wins the tie. That's 107 of 200 seeds. With a city of 8,000,000 it's all 200, and the default seed leaves out Scouts, the largest group. `choosing_samples: 10_000_000` gives the right three in both.
3. **A plan can run out of samples, and that looks like a goal that's out of reach.** On the million, `choose_for_goal(200_000, limit: 1_000_000)` stops at 95,143 starters and isn't met, though any 200,000 would do. A plan never has more starters than choosing samples. Small goals suffer too: beside the city of 8,000,000, with only the three groups eligible, a goal of 50 with a limit of 3 isn't met for 113 of 200 seeds, though Scouts alone meet it. The answer doesn't say why the plan stopped.
4. **README.md's way to limit memory gives up all but one core.** It says "Sampling uses all cores", and suggests `tasks.isolated` with `limits`. With 2,000 nodes and 20,000 random links of chance 0.3, `choose_starters(50)` took 4.8 s, and 17 s inside that call, for the same answer. `stet doc CORES.where` says that a server's request runs on one core too.
