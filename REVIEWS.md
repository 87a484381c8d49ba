# Reviews

## 2027-01-09, at aa0488f
Options are the defaults unless they're given. *The town* is the ticket's: add School (400), Scouts (50) and Choir (30) in that order, and School tells Scouts with chance 0.8. *The million* is 1,000,000 nodes of size 1 with no links, where n starters reach exactly n people.

### What I tried
Through a built caller, I ran 3,000 small random networks against their exact reach. They had loops, repeated links, ties, sizes of 0 and a billion, repeated and empty lists, 1 to 20,000 samples, and the extreme seeds, goals and limits. Each plan for a goal equaled its round, the figures added up, the ranges missed under 1% of the time, and one core agreed with four. On the million, the range missed for 29 of 600 seeds, as it may. I also tried goals at and beside a known reach, refusals, a chain of 200,000, a hub with a million links, a memory limit, and the time of goals against rounds (1.5 to 2 times, but see 4 below). Nothing panicked.

### Bug: a plan gives up on a goal that it can meet, with its limit unspent
| Input | Right answer | What it did |
|-|-|-|
| The town, `choose_for_goal(80, limit: 3, told: ["Choir", "Scouts"])` | No starters, and met, since the told groups have exactly 80 people. Going by the estimate, School and met would also do. | **No starters, and not met**, with a total of 78.88 (77.78 to 79.99). Goals of 79 and 81 are both met. |
| The million, `choose_for_goal(2000, limit: 5000)` | About 2,000 starters, and met. | **1,878 starters, and not met**, with a total of 1,550 (1,316 to 1,814). A round of 2,500 reports 2,060. |

The ticket lets a plan fall short only at its limit, or when no eligible node covers a new sample. Neither is so here, and the plan itself says that the goal isn't reached. The user is told "not met" of a goal that they can afford, and a higher limit can't help.

README.md admits this as luck, "about one time in 12", but it isn't among the open questions in NOTES.md. I count it as a bug because it's wrong by the true reach and by the reported one. That rate is over seeds (46 of 600 on the million). With the default seed, **all 15 goals from 500 to 4,000 in steps of 250** fail this way there. With 10,000 unlinked groups of 100, a goal of 2,000 and a limit of 1,000, it's 13 of 300 seeds, and 162 of 300 with `choosing_samples: 1000`.

### For the owner to decide
README.md or NOTES.md names the first four.
1. **Visits that aren't needed.** In the town, `choose_for_goal(450, limit: 3, told: ["School", "Scouts"])` sends me to Choir. The told groups have exactly 450 people, the plan's own told figure is 450.49, and with a limit of 0 the goal is met. The ticket says that there are then no starters. Half of all seeds add the visit. With a told city of 500,000, 5,000 unlinked groups of 100, a goal of 500,000, a limit of 1,000 and seed 6, it's 22 visits.
2. **"Met" when it's far from met.** On the million, a goal of 10 is met by one starter, with an estimate of 0. With the 10,000 groups of 100 and `measuring_samples: 1000`, a goal of 2,000 is met by 7 groups (700 people), again with an estimate of 0.
3. **A higher confidence makes "met" easier**, since it goes by the top of the range. In the town, a goal of 30 with Choir told is met at 0.95 and not at 0.5. The bug's first case is met at 0.99. A careful user would expect the opposite.
4. **A plan that finds nobody to add** took 3.8 times as long as a round of 0 (8.6 s and 2.3 s). The ticket asks for about twice at most.
5. **Time depends on the links that are tried,** and README.md only names the samples' number and size. A newspaper of size 0 tells each of a million nodes with chance 0.5, and hears from each with chance 0.000001. Samples then hold about two nodes, but a round of 5 takes 92 s.
