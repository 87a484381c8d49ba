// Tests of `choose_for_goal`.
import wordofmouth { GoalPlan, Network, Options, RoundPlan }
import ./generated {
  Few, FewLinks, FewNodes, FewSamples, SmallGoal, SmallLimit, Tenths, arrows_of, names_of, sizes_of,
}
import ./helpers {
  Arrow, all_zero, beside_a_city, empty_town, is_about, names_in, network_of, outcome,
  ring_and_hermit, school_town, seed_seven, sized_tangle, sure_network, tangle, ten_billion,
  unlinked, zero,
}
import ./plain { people_in, plain_goal_plan, true_reach }

// Coming to the goal.

test "a plan stops as soon as it comes to its goal" {
  one = school_town().choose_for_goal(300, limit: 3)
  expect outcome(one) == ("School", true) and is_about(one.reach.total.estimate, 440.0, 480.0)
  two = school_town().choose_for_goal(455, limit: 3)
  expect outcome(two) == ("School Choir", true)
  expect is_about(two.reach.total.estimate, 470.0, 480.0)
}

test "a goal can be everyone, and one above that isn't met" {
  plan = school_town().choose_for_goal(480, limit: 3)
  expect outcome(plan) == ("School Choir Scouts", true) and plan.reach.total.estimate == 480.0
  expect school_town().choose_for_goal(481, limit: 10) == GoalPlan { ..plan, is_met: false }
  expect school_town().choose_for_goal(Int.max_value(), limit: Int.max_value())
    == GoalPlan { ..plan, is_met: false }
}

test "the people whom the told nodes reach count toward the goal" {
  enough = school_town().choose_for_goal(400, limit: each(2, 0), told: ["School"])
  expect outcome(enough) == ("", true) and enough.reach.added == zero
  expect is_about(enough.reach.told.estimate, 440.0, 480.0)
  expect enough.reach.total == enough.reach.told

  more = school_town().choose_for_goal(455, limit: 2, told: ["School"])
  expect outcome(more) == ("Choir", true) and is_about(more.reach.added.estimate, 30.0, 480.0)
}

test "a goal of 0 is met with no starters, even in an empty network" {
  expect each(Network.new(), empty_town(), school_town()).choose_for_goal(0, limit: 5)
    == GoalPlan { starters: [], reach: all_zero, is_met: true }
}

test "the samples can show a goal that isn't certain, and a close call at the limit isn't met" {
  town = school_town()
  expect outcome(town.choose_for_goal(430, limit: 3)) == ("School", true)
  expect outcome(town.choose_for_goal(445, limit: 1)) == ("School", false)
}

test "a goal that the stopping samples can't show is met if the total's whole range is above it" {
  options = Options { choosing_samples: 100, measuring_samples: 1_000_000 }
  plan = school_town().choose_for_goal(438, limit: 1, options: options)
  expect outcome(plan) == ("School", true)
  expect (plan.reach.total.low.to_fixed(1), plan.reach.total.high.to_fixed(1)) == ("439.7", "440.2")
}

test "a goal can be more people than 32 bits can count" {
  plan = ten_billion().choose_for_goal(6_500_000_000, limit: 10)
  expect plan.starters.size == 7 and plan.is_met
}

test "a seed stops a plan where it always has" {
  town = school_town()
  expect outcome(town.choose_for_goal(450, 3, ["Choir"], options: seed_seven)) == ("School", true)

  RoundPlan { starters, reach } = town.choose_round(2, ["Choir"], options: seed_seven)
  expect town.choose_for_goal(460, 3, ["Choir"], options: seed_seven)
    == GoalPlan { starters, reach, is_met: true }
}

// People who are certain to hear.

test "a goal that's certain needs no more visits, and is met" {
  town = school_town()
  expect outcome(town.choose_for_goal(450, limit: 3, told: ["School", "Scouts"])) == ("", true)
  expect outcome(town.choose_for_goal(80, limit: 3, told: ["Choir", "Scouts"])) == ("", true)
  expect outcome(town.choose_for_goal(50, limit: 3, eligible: ["Scouts"])) == ("Scouts", true)
}

test "links of chance 1 make people certain, and each node counts once" {
  network = ring_and_hermit()
  for seed in 0..200 {
    options = Options { choosing_samples: 100, measuring_samples: 100, seed }
    expect outcome(network.choose_for_goal(3, limit: 4, options: options)) == ("A", true)
    expect outcome(network.choose_for_goal(4, limit: 4, options: options)) == ("A D", true)
    expect outcome(network.choose_for_goal(4, 4, told: ["A", "B"], options: options)) == ("D", true)
  }
}

test "a chance just below 1 makes nobody certain, though no sample can tell it from 1" {
  sizes: List<(Text, Int)> = [("A", 5), ("B", 10)]
  nearly = network_of([Arrow { from: "A", to: "B", chance: 0.9999999999999999 }], sizes)
  plan = nearly.choose_for_goal(15, limit: 2)
  expect outcome(plan) == ("A", false) and plan.reach.total.estimate == 15.0

  surely = network_of([Arrow { from: "A", to: "B", chance: 1.0 }], sizes)
  expect surely.choose_for_goal(15, limit: 2) == GoalPlan { ..plan, is_met: true }
}

test "certainty passes through an empty node and a repeated link, and goes by the latest sizes" {
  arrows = [
    Arrow { from: "Mayor", to: "Paper", chance: 1.0 },
    Arrow { from: "Paper", to: "Seniors", chance: 0.5 },
    Arrow { from: "Paper", to: "Seniors", chance: 1.0 },
  ]

  var network = network_of(arrows, [("Mayor", 1), ("Paper", 0), ("Seniors", 200), ("Choir", 30)])
  options = Options { seed: each(0..10) }
  expect outcome(network.choose_for_goal(201, 0, ["Mayor"], [], options)) == ("", true)

  network.set_size("Seniors", 100)
  expect outcome(network.choose_for_goal(101, 0, ["Mayor"], [], options)) == ("", true)
  expect outcome(network.choose_for_goal(201, 0, ["Mayor"], [], options)) == ("", false)
}

test "among a million, a plan doesn't give up with visits to spare" {
  plan = unlinked(1_000_000).choose_for_goal(2000, limit: 5000)
  expect (plan.starters.size, plan.is_met) == (2000, true)
}

test "among a million, one starter doesn't meet a goal of 10" {
  plan = unlinked(1_000_000).choose_for_goal(10, limit: 1000)
  expect (plan.starters.size, plan.is_met) == (10, true)
}

// Stopping short.

test "a plan stops at its limit" {
  expect outcome(school_town().choose_for_goal(478, limit: 2)) == ("School Choir", false)
  expect outcome(school_town().choose_for_goal(1, limit: 0)) == ("", false)
  expect outcome(school_town().choose_for_goal(455, limit: 2)) == ("School Choir", true)
}

test "a plan falls short when the eligible nodes run out" {
  plan = school_town().choose_for_goal(200, limit: 5, eligible: ["Choir", "Scouts"])
  expect outcome(plan) == ("Scouts Choir", false)
  expect is_about(plan.starters[0].gain, 50.0, 480.0)
  expect is_about(plan.starters[1].gain, 30.0, 480.0)
  expect outcome(school_town().choose_for_goal(200, limit: 5, eligible: [])) == ("", false)
}

test "a plan for a goal has no starter that covers nothing new" {
  var network = sure_network([("A", "B C")])
  plan = network.choose_for_goal(4, limit: 3)
  expect outcome(plan) == ("A", false) and plan.reach.total.estimate == 3.0
  expect outcome(network.choose_for_goal(4, limit: 3, told: ["A"])) == ("", false)

  for name in network.names() { network.set_size(name, 0) }
  expect outcome(network.choose_for_goal(1, limit: 3)) == ("", false)
}

test "a plan stops when no node covers a new sample, even if one more would make its goal certain" {
  network = beside_a_city(8_000_000)
  groups: List<Text> = ["Chess club", "Choir", "Scouts"]
  plan = network.choose_for_goal(50, limit: 3, eligible: groups)
  expect outcome(plan) == ("Choir Chess club", false)
  expect plan.starters.all(starter => starter.newly_covered == 1)

  options = Options { choosing_samples: 1_000_000 }
  expect outcome(network.choose_for_goal(50, 3, [], groups, options)) == ("Scouts", true)
}

test "a plan has no more starters than choosing samples, so it can take more of those" {
  network = unlinked(1_000_000)
  short = network.choose_for_goal(200_000, limit: 1_000_000)
  expect (short.starters.size, short.is_met) == (95_143, false)

  options = Options { choosing_samples: 1_000_000 }
  enough = network.choose_for_goal(200_000, limit: 1_000_000, options: options)
  expect enough.is_met and enough.starters.size <= 200_000
}

// Refusals.

test "a bad goal, limit, name or option is refused, even if no starter is needed" {
  town = school_town()
  expect town.choose_for_goal(-1, limit: 3) fails :negative_goal(-1)
  expect town.choose_for_goal(each(0, 300), limit: -1) fails :negative_limit(-1)
  expect town.choose_for_goal(0, limit: 3, told: ["Shcool"]) fails :unknown_node("Shcool")
  expect town.choose_for_goal(0, limit: 3, eligible: ["Shcool"]) fails :unknown_node("Shcool")
  options = Options { choosing_samples: 0 }
  expect town.choose_for_goal(0, limit: 0, options: options) fails :bad_sample_count(0)
}

test "a plan for a goal is refused for the first thing that's wrong" {
  town = school_town()
  var options = Options { choosing_samples: 0, measuring_samples: -1, confidence: 2.0 }
  expect town.choose_for_goal(-1, -2, ["X"], ["Y"], options) fails :negative_goal(-1)
  expect town.choose_for_goal(1, -2, ["X"], ["Y"], options) fails :negative_limit(-2)
  expect town.choose_for_goal(1, 2, ["X"], ["Y"], options) fails :bad_sample_count(0)
  options.choosing_samples = 100
  expect town.choose_for_goal(1, 2, ["X"], ["Y"], options) fails :bad_sample_count(-1)
  options.measuring_samples = 100
  expect town.choose_for_goal(1, 2, ["X"], ["Y"], options) fails :bad_confidence(_)
  options.confidence = 0.95
  expect town.choose_for_goal(1, 2, ["X"], ["Y"], options) fails :unknown_node("X")
  expect town.choose_for_goal(1, 2, ["Choir"], ["Y"], options) fails :unknown_node("Y")
}

// Against the plain version.

test "a plan for a goal is just what the plain version gives, and is a round of that size" (
  links: List<(Few, Few, Tenths)>,
  sizes: [Few; 5],
  ruled_out: FewNodes,
  first_round: FewNodes,
  goal: SmallGoal,
  limit: SmallLimit,
  choosing_samples: FewSamples,
  measuring_samples: FewSamples,
  seed: Int,
) {
  arrows = arrows_of(links)
  network = network_of(arrows, sizes_of(sizes))
  eligible = network.names().filter(name => not names_of(ruled_out).has(name))
  told = names_of(first_round)
  options = Options { choosing_samples, measuring_samples, seed }
  plan = network.choose_for_goal(goal, limit, told, eligible, options)
  expect plan == plain_goal_plan(arrows, network, eligible, told, goal, limit, options)
  expect network.choose_round(plan.starters.size, told, eligible, options)
    == RoundPlan { starters: plan.starters, reach: plan.reach }
  expect plan.starters.size <= limit and plan.starters.all(starter => starter.newly_covered > 0)
}

test "each goal in one network gets the plain version's plan, close calls included" {
  network = sized_tangle()
  told: List<Text> = each("", "b").words().map(word => Text(word))
  limit = each(1, 6)
  options = Options {
    choosing_samples: 90,
    measuring_samples: 70,
    confidence: 0.5,
    seed: each(0..4),
  }

  for goal in 0..=52 {
    expect network.choose_for_goal(goal, limit, told, options: options)
      == plain_goal_plan(tangle, network, network.names(), told, goal, limit, options)
  }
}

test "each goal gets the plain version's plan where many links are certain" (
  links: List<(Few, Few, Bool)>,
  sizes: [Few; 5],
  first_round: FewNodes,
  seed: Int,
) {
  arrows = arrows_of(links.map(((from, to, is_sure)) => (from, to, if is_sure { 10 } else { 5 })))
  network = network_of(arrows, sizes_of(sizes))
  told = names_of(first_round)
  options = Options { choosing_samples: 20, measuring_samples: 10, seed }
  for goal in 0..=people_in(network).size {
    expect network.choose_for_goal(goal, 5, told, options: options)
      == plain_goal_plan(arrows, network, network.names(), told, goal, 5, options)
  }
}

// Against the true reach.

test "the starters' luck in the choosing samples doesn't stop a plan early" {
  // Nodes with no links reach just themselves, so it takes 100. On the samples that chose them,
  // about 30 would seem to be enough.
  network = unlinked(1000)
  var starters = 0, met = 0
  for seed in 0..50 {
    options = Options { choosing_samples: 1000, measuring_samples: 1000, seed }
    plan = network.choose_for_goal(100, limit: 1000, options: options)
    starters += plan.starters.size
    if plan.is_met { met += 1 }
  }

  // 100 are certain to be enough, and luck stops a plan a little sooner one time in 40.
  expect 99 * 50 <= starters <= 100 * 50 and met == 50
}

// This goes by the true reach, and knows nothing of how a plan stops. By luck alone, each goal
// would fail once in a trillion runs.
test "in any small network, a goal that's met is truly reached" (
  links: FewLinks,
  sizes: [Few; 5],
  first_round: FewNodes,
  limit: SmallLimit,
  choosing_samples: FewSamples,
  measuring_samples: FewSamples,
  seed: Int,
) {
  arrows = arrows_of(links)
  network = network_of(arrows, sizes_of(sizes))
  told = names_of(first_round)
  options = Options { choosing_samples, measuring_samples, confidence: 1.0 - 1e-12, seed }
  for goal in 0..=people_in(network).size + 1 {
    plan = network.choose_for_goal(goal, limit, told, options: options)
    truth = true_reach(arrows, told + names_in(plan.starters), sizes_of(sizes))
    expect not plan.is_met or truth > F64(goal) - 1e-9
  }
}

test "a plan is met yet truly short no more often than the confidence allows" {
  // Each leader has no people, and reaches 500 on average, so nobody is ever certain to hear. The
  // goal is one person beyond ten leaders, which is as close as a call can be. At a limit of 10
  // only "met" can be wrong, and at 20 so can the place where it stops.
  var network = Network.new()
  for n in 0..20 {
    network.add_link("leader {n}", "group {n}", 0.5)
    network.set_size("leader {n}", 0)
    network.set_size("group {n}", 1000)
  }

  leaders = network.names().filter(name => name.starts_with("leader"))
  (confidence, limit) = (each(0.5, 0.8, 0.95, 0.99), each(10, 20))
  var wrong = 0
  for seed in 0..1000 {
    options = Options { choosing_samples: 300, measuring_samples: 300, confidence, seed }
    plan = network.choose_for_goal(5001, limit, eligible: leaders, options: options)
    if plan.is_met and plan.starters.size <= 10 { wrong += 1 }
  }

  expect F64(wrong) <= 1000.0 * (1.0 - confidence)
}

test "stopping at a goal doesn't make the total's range miss more often than it may" {
  // Each goal is a little above what the told node reaches. A plan that stopped by its own total
  // would keep each lucky one, and measure again after the others. Its range would miss 55% of the
  // time, for the first goal if it went by the low end, and for the second if it went by the
  // estimate.
  network = network_of([], [("told", 1000), ("next", 9000), ("rest", 10_000)])
  goal = each(1001, 1300)
  var misses = 0
  for seed in 0..2000 {
    options = Options { choosing_samples: 200, measuring_samples: 200, confidence: 0.5, seed }
    plan = network.choose_for_goal(goal, 1, ["told"], ["next"], options)
    truth = if plan.starters.is_empty() { 1000.0 } else { 10_000.0 }
    if not plan.reach.total.low <= truth <= plan.reach.total.high { misses += 1 }
  }

  expect misses <= 1000
}
