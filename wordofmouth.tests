import tasks
import ./tests/generated {
  Few, FewLinks, FewNodes, FewSamples, FiveSizes, SmallGoal, SmallLimit, Tenths, arrows_of,
  names_of, sizes_of,
}
import ./tests/helpers {
  Arrow, all_zero, beside_a_city, empty_town, is_about, names_in, network_of, outcome, quick,
  ring_and_hermit, school_town, sized_tangle, sum_of_gains, sure_network, tangle, ten_billion,
  unlinked, zero,
}
import ./tests/plain { people_in, plain_goal_plan, plain_round, true_reach }

test "each node is added once, in the order that it's first named" {
  var network = Network.new()
  network.add_link("choir", "scouts", 0.5)
  network.add_node("hermit")
  network.add_node("choir")
  network.add_link("bakers", "scouts", 0.25)
  expect network.names() == ["choir", "scouts", "hermit", "bakers"]
  expect network.links_into[1] == [Link { from: 0, chance: 0.5 }, Link { from: 3, chance: 0.25 }]
}

test "a link may be certain or impossible" {
  var network = Network.new()
  expect network.add_link("a", "b", each(0.0, 1.0)) succeeds
}

test "a link with a bad chance is refused, and adds no nodes" {
  var network = Network.new()
  chance = each(-0.01, 1.01, 30.0, F64.nan(), F64.infinity())
  expect network.add_link("a", "b", chance) fails :bad_chance(_)
  expect network.names().is_empty()
}

test "a size is 1 until it's set, and only setting it again changes it" {
  var network = Network.new()
  network.add_node("choir")
  expect network.size_of("choir") == 1
  network.set_size("choir", 5)
  network.set_size("choir", 7)
  network.add_node("choir")
  network.add_link("choir", "scouts", 0.5)
  network.add_link("bakers", "choir", 0.5)
  expect network.names().map(name => network.size_of(name)) == [7, 1, 1]

  bad = each(-1, 1_000_000_001, (1 << 32) + 5, Int.min_value())
  expect network.set_size("choir", bad) fails BadSize { size: bad }
  expect network.size_of("choir") == 7
}

test "a size may be 0 or a billion" {
  var network = Network.new()
  network.add_node("choir")
  size = each(0, 1_000_000_000)
  network.set_size("choir", size)
  expect network.size_of("choir") == size
}

test "an unknown name's size can't be set or read, and no node is added" {
  var network = Network.new()
  network.add_node("choir")
  expect network.set_size("Choir", each(5, -1)) fails :unknown_node("Choir")
  expect network.size_of("Choir") fails :unknown_node("Choir")
  expect network.names() == ["choir"] and network.size_of("choir") == 1
}

test "the estimate agrees with the true reach" {
  starters: List<Text> = each("a", "d", "e", "f", "b f", "c e c").words().map(word => Text(word))
  reach = network_of(tangle).estimate_reach(starters, Options { confidence: 0.999 })
  expect reach.low <= true_reach(tangle, starters) <= reach.high
  expect reach.low < reach.estimate < reach.high and reach.high - reach.low < 0.07
}

test "over many seeds, the range misses about as often as the confidence allows" {
  network = network_of(tangle)
  truth = true_reach(tangle, ["a"])
  var misses = 0
  for seed in 0..500 {
    reach = network.estimate_reach(["a"], Options { measuring_samples: 400, confidence: 0.8, seed })
    if not reach.low <= truth <= reach.high { misses += 1 }
  }

  // At most 100 are expected, give or take 9.
  expect 60 <= misses <= 120
}

test "news only follows a link's direction, and never an impossible link" {
  network = network_of([
    Arrow { from: "a", to: "b", chance: 1.0 },
    Arrow { from: "b", to: "a", chance: 0.0 },
  ])

  expect network.estimate_reach(["a"]).estimate == 2.0
  expect (network.estimate_reach(["b"]).estimate - 1.0).abs() < 0.02
}

test "telling nobody reaches nobody" {
  network = each(Network.new(), network_of(tangle))
  expect network.estimate_reach([]) == zero
}

test "an estimate is refused for an unknown name or a bad option" {
  network = network_of(tangle)
  expect network.estimate_reach(["a", "A"]) fails :unknown_node("A")
  for count in [-1, 0, (1 << 32) + 1] {
    options = Options { measuring_samples: count }
    expect network.estimate_reach(["a"], options) fails :bad_sample_count(_)
  }

  for confidence in [0.0, 1.0, 95.0, F64.nan()] {
    expect network.estimate_reach(["a"], Options { confidence }) fails :bad_confidence(_)
  }
}

test "the second starter is the one with new listeners, and not the second loudest" {
  network = sure_network([("echo", "1 2 3 4"), ("small", "7 8"), ("loud", "1 2 3 4 5 6")])
  plan = network.choose_starters(2)
  expect names_in(plan.starters) == ["loud", "small"]
  expect (plan.starters[0].gain - 7.0).abs() < 0.1 and (plan.starters[1].gain - 3.0).abs() < 0.1
  expect plan.reach.low <= 10.0 <= plan.reach.high
}

test "each starter truly adds the most, and its gain is what it adds" {
  network = network_of(tangle)
  plan = network.choose_starters(3)
  var earlier = List<Text>()
  for starter in plan.starters {
    reach = true_reach(tangle, earlier + [starter.name])
    expect network.names().all(rival => true_reach(tangle, earlier + [rival]) <= reach)
    expect (starter.gain - (reach - true_reach(tangle, earlier))).abs() < 0.04
    earlier.push(starter.name)
  }
}

test "ties of one size go to the node that was added first, even when there's nothing left to gain" {
  network = sure_network([("m", "z"), ("z", "a"), ("a", "m")])
  plan = network.choose_starters(3, eligible: ["a", "z", "m"], options: quick)
  expect plan.starters == [
    Starter { name: "m", gain: 3.0, newly_covered: 5000 },
    Starter { name: "z", gain: 0.0, newly_covered: 0 },
    Starter { name: "a", gain: 0.0, newly_covered: 0 },
  ]
}

test "a node that isn't eligible is never chosen, but still passes the news on" {
  network = sure_network([("mayor", "clerk"), ("clerk", "radio"), ("radio", "1 2"), ("shop", "3")])
  plan = network.choose_starters(1, eligible: ["shop", "clerk"], options: quick)
  expect names_in(plan.starters) == ["clerk"] and plan.reach.low <= 4.0 <= plan.reach.high
}

test "choosing among a few groups needs little memory, however many people hear the news" {
  // The residents pass the news around a ring, so every sample holds them all. Keeping each one's
  // samples would take over 10 MB.
  var network = sure_network([("choir", "0"), ("scouts", "1 cub")])
  for n in 0..1000 { network.add_link("{n}", "{(n + 1) % 1000}", 1.0) }
  options = Options { choosing_samples: 30_000, measuring_samples: 100 }
  plan = tasks.isolated(
    limits: tasks.Limits { memory: 2 << 20 },
    () => network.choose_starters(2, ["choir", "scouts"], options),
  )

  expect names_in(plan.starters) == ["scouts", "choir"]
}

test "a starter's luck in the choosing samples doesn't flatter its reach" {
  // Ten nodes with no links reach just themselves. On the 30 samples that chose them, they would
  // seem to reach over 300.
  network = unlinked(1000)
  var total = 0.0
  for seed in 0..100 {
    options = Options { choosing_samples: 30, measuring_samples: 30, seed }
    plan = network.choose_starters(10, options: options)
    expect plan.starters.all(starter => starter.newly_covered >= 1)
    total += plan.reach.estimate
  }

  expect 4.0 < total / 100.0 < 16.0
}

test "a large group that tells nobody beats a few small ones" {
  arrows = [Arrow { from: "A", to: "B", chance: 1.0 }, Arrow { from: "A", to: "C", chance: 1.0 }]
  network = network_of(arrows, [("A", 10), ("B", 10), ("C", 10), ("D", 100)])
  plan = network.choose_starters(2)
  expect names_in(plan.starters) == ["D", "A"] and plan.reach.estimate == 130.0
  expect is_about(plan.starters[0].gain, 100.0, 130.0)
  expect is_about(plan.starters[1].gain, 30.0, 130.0)

  var unsized = network_of(arrows)
  unsized.add_node("D")
  expect names_in(unsized.choose_starters(2).starters)[0] == "A"
}

test "a node of size 0 passes the news on, and can be a starter" {
  arrows = [
    Arrow { from: "Paper", to: "Seniors", chance: 0.8 },
    Arrow { from: "Paper", to: "Parents", chance: 0.8 },
  ]

  sizes: List<(Text, Int)> = [("Paper", 0), ("Seniors", 200), ("Parents", 300)]
  plan = network_of(arrows, sizes).choose_starters(3)
  expect names_in(plan.starters) == ["Paper", "Parents", "Seniors"]
  for at, gain in [400.0, 60.0, 40.0] { expect is_about(plan.starters[at].gain, gain, 500.0) }
}

test "a node of size 0 is never a target" {
  network = network_of([], [("a", 0), ("b", 0), ("one", 1), ("c", 0)])
  expect network.estimate_reach(["a", "b", "c"], quick).estimate == 0.0
  expect network.choose_starters(2, options: quick).starters == [
    Starter { name: "one", gain: 1.0, newly_covered: 5000 },
    Starter { name: "a", gain: 0.0, newly_covered: 0 },
  ]
}

test "with no people, every figure is 0, and the starters are the earliest that are eligible" {
  plan = empty_town().choose_starters(2, eligible: ["Z", "Y"])
  expect plan.starters == [
    Starter { name: "Y", gain: 0.0, newly_covered: 0 },
    Starter { name: "Z", gain: 0.0, newly_covered: 0 },
  ]

  expect plan.reach == zero and empty_town().estimate_reach(["Z"]) == zero
}

test "there can be more people than 32 bits can count" {
  expect is_about(ten_billion().estimate_reach(["{each(0..10)}"]).estimate, 1e9, 1e10)
}

test "my own starter only adds the people whom the told nodes would miss" {
  reach = school_town().estimate_round(["Scouts"], told: ["School"])
  expect is_about(reach.told.estimate, 440.0, 480.0)
  expect is_about(reach.added.estimate, 10.0, 480.0)
  expect is_about(reach.total.estimate, 450.0, 480.0)
  expect reach == school_town().estimate_round(["Scouts", "School"], told: ["School", "School"])
}

test "a starter of my own that's already told is as if left out" {
  reach = school_town().estimate_round(["School"], told: ["School"])
  expect reach.added == zero and reach.total == reach.told
  expect is_about(reach.told.estimate, 440.0, 480.0)
  expect reach == school_town().estimate_round([], told: ["School"])
}

test "with nobody told, the starters add all that they reach" {
  reach = school_town().estimate_reach(["School"], quick)
  expect school_town().estimate_round(["School"], told: [], options: quick)
    == RoundReach { told: zero, added: reach, total: reach }
}

test "a round's figures are all 0 with no people, or with no nodes named" {
  expect empty_town().estimate_round(["Z"], told: ["X"]) == all_zero
  expect each(Network.new(), school_town()).estimate_round([], told: []) == all_zero
}

test "the last of ten billion people can be added" {
  network = ten_billion()
  last = "{each(0..10)}"
  reach = network.estimate_round([last], told: network.names().filter(name => name != last))
  expect is_about(reach.added.estimate, 1e9, 1e10) and reach.total.estimate == 1e10
}

test "an estimate is refused if a told name is unknown, even with no starters or no people" {
  expect school_town().estimate_round(["Choir"], told: ["Shcool"]) fails :unknown_node("Shcool")
  expect empty_town().estimate_round([], told: ["X", "W"]) fails :unknown_node("W")
}

test "a second round goes to the people whom the first would miss" {
  one = school_town().choose_round(1, told: ["School"])
  expect names_in(one.starters) == ["Choir"]
  expect is_about(one.reach.told.estimate, 440.0, 480.0)
  expect is_about(one.reach.added.estimate, 30.0, 480.0)
  expect is_about(one.reach.total.estimate, 470.0, 480.0)

  two = school_town().choose_round(2, told: ["School"])
  expect names_in(two.starters) == ["Choir", "Scouts"] and two.reach.total.estimate == 480.0
  expect is_about(two.starters[0].gain, 30.0, 480.0) and is_about(two.starters[1].gain, 10.0, 480.0)
  expect school_town().choose_round(3, told: ["School"]) fails :too_few_eligible(2)
}

test "a told node isn't eligible even if it's listed, and counts once" {
  told: List<Text> = ["School", "School"]
  eligible: List<Text> = ["School", "Scouts"]
  plan = school_town().choose_round(1, told, eligible)
  expect names_in(plan.starters) == ["Scouts"] and is_about(plan.starters[0].gain, 10.0, 480.0)
  expect school_town().choose_round(2, told, eligible) fails :too_few_eligible(1)
  expect school_town().choose_round(each(0, 1), told: ["Shcool"]) fails :unknown_node("Shcool")
}

test "when the told nodes reach everyone, the starters get no credit, but some doubt is left" {
  plan = sure_network([("A", "B C")]).choose_round(2, told: ["A"])
  expect plan.starters == [
    Starter { name: "B", gain: 0.0, newly_covered: 0 },
    Starter { name: "C", gain: 0.0, newly_covered: 0 },
  ]

  RoundReach { told, added, total } = plan.reach
  expect told.estimate == 3.0 and total.estimate == 3.0
  expect added.estimate == 0.0 and added.low == 0.0 and added.high.to_fixed(5) == "0.00011"
}

test "with no people, a round's starters are the earliest that aren't told" {
  expect empty_town().choose_round(2, told: ["X"]) == RoundPlan {
    starters: [
      Starter { name: "Y", gain: 0.0, newly_covered: 0 },
      Starter { name: "Z", gain: 0.0, newly_covered: 0 },
    ],
    reach: all_zero,
  }
}

test "a round with no starters still says what the told nodes reach, even if that's everyone" {
  plan = school_town().choose_round(0, told: ["Choir", "Scouts", "School"], options: quick)
  expect plan.starters.is_empty() and plan.reach.added == zero
  expect plan.reach.told.estimate == 480.0 and plan.reach.total == plan.reach.told
}

test "a group that's too small to be in any sample still beats a node that reaches nobody" {
  plan = beside_a_city(1_000_000).choose_round(3, told: ["City"])
  expect names_in(plan.starters) == ["Scouts", "Choir", "Chess club"]
}

test "a tie goes to the larger node, and between equal sizes to the one that was added first" {
  var network = sure_network([("A", "B C D")])
  expect names_in(network.choose_starters(4).starters) == ["A", "B", "C", "D"]
  for (name, size) in [("A", 5), ("B", 2), ("C", 9), ("D", 9)] { network.set_size(name, size) }
  expect names_in(network.choose_starters(4).starters) == ["A", "C", "D", "B"]
}

test "a plan stops as soon as it comes to its goal" {
  one = school_town().choose_for_goal(300, limit: 3)
  expect outcome(one) == ("School", true) and is_about(one.reach.total.estimate, 440.0, 480.0)
  two = school_town().choose_for_goal(455, limit: 3)
  expect outcome(two) == ("School Choir", true)
  expect is_about(two.reach.total.estimate, 470.0, 480.0)
}

test "a goal can be everyone, and one above that isn't met" {
  plan = school_town().choose_for_goal(480, limit: 3)
  expect outcome(plan) == ("School Choir Scouts", true) and plan.reach.total.estimate == 480.0
  expect school_town().choose_for_goal(481, limit: 10) == GoalPlan { ..plan, is_met: false }
  expect school_town().choose_for_goal(Int.max_value(), limit: Int.max_value())
    == GoalPlan { ..plan, is_met: false }
}

test "a plan stops at its limit" {
  expect outcome(school_town().choose_for_goal(478, limit: 2)) == ("School Choir", false)
  expect outcome(school_town().choose_for_goal(1, limit: 0)) == ("", false)
  expect outcome(school_town().choose_for_goal(455, limit: 2)) == ("School Choir", true)
}

test "the people whom the told nodes reach count toward the goal" {
  enough = school_town().choose_for_goal(400, limit: each(2, 0), told: ["School"])
  expect outcome(enough) == ("", true) and enough.reach.added == zero
  expect is_about(enough.reach.told.estimate, 440.0, 480.0)
  expect enough.reach.total == enough.reach.told

  more = school_town().choose_for_goal(455, limit: 2, told: ["School"])
  expect outcome(more) == ("Choir", true) and is_about(more.reach.added.estimate, 30.0, 480.0)
}

test "a plan falls short when the eligible nodes run out" {
  plan = school_town().choose_for_goal(200, limit: 5, eligible: ["Choir", "Scouts"])
  expect outcome(plan) == ("Scouts Choir", false)
  expect is_about(plan.starters[0].gain, 50.0, 480.0)
  expect is_about(plan.starters[1].gain, 30.0, 480.0)
  expect outcome(school_town().choose_for_goal(200, limit: 5, eligible: [])) == ("", false)
}

test "a plan for a goal has no starter that covers nothing new" {
  var network = sure_network([("A", "B C")])
  plan = network.choose_for_goal(4, limit: 3)
  expect outcome(plan) == ("A", false) and plan.reach.total.estimate == 3.0
  expect outcome(network.choose_for_goal(4, limit: 3, told: ["A"])) == ("", false)

  for name in network.names() { network.set_size(name, 0) }
  expect outcome(network.choose_for_goal(1, limit: 3)) == ("", false)
}

test "a goal of 0 is met with no starters, even in an empty network" {
  expect each(Network.new(), empty_town(), school_town()).choose_for_goal(0, limit: 5)
    == GoalPlan { starters: [], reach: all_zero, is_met: true }
}

test "a goal that's certain needs no more visits, and is met" {
  town = school_town()
  expect outcome(town.choose_for_goal(450, limit: 3, told: ["School", "Scouts"])) == ("", true)
  expect outcome(town.choose_for_goal(80, limit: 3, told: ["Choir", "Scouts"])) == ("", true)
  expect outcome(town.choose_for_goal(50, limit: 3, eligible: ["Scouts"])) == ("Scouts", true)
}

test "links of chance 1 make people certain, and each node counts once" {
  network = ring_and_hermit()
  for seed in 0..200 {
    options = Options { choosing_samples: 100, measuring_samples: 100, seed }
    expect outcome(network.choose_for_goal(3, limit: 4, options: options)) == ("A", true)
    expect outcome(network.choose_for_goal(4, limit: 4, options: options)) == ("A D", true)
    expect outcome(network.choose_for_goal(4, 4, told: ["A", "B"], options: options)) == ("D", true)
  }
}

test "among a million, a plan doesn't give up with visits to spare" {
  plan = unlinked(1_000_000).choose_for_goal(2000, limit: 5000)
  expect (plan.starters.size, plan.is_met) == (2000, true)
}

test "among a million, one starter doesn't meet a goal of 10" {
  plan = unlinked(1_000_000).choose_for_goal(10, limit: 1000)
  expect (plan.starters.size, plan.is_met) == (10, true)
}

test "a plan has no more starters than choosing samples, so it can take more of those" {
  network = unlinked(1_000_000)
  short = network.choose_for_goal(200_000, limit: 1_000_000)
  expect (short.starters.size, short.is_met) == (95_143, false)

  options = Options { choosing_samples: 1_000_000 }
  enough = network.choose_for_goal(200_000, limit: 1_000_000, options: options)
  expect enough.is_met and enough.starters.size <= 200_000
}

test "the samples can show a goal that isn't certain, and a close call at the limit isn't met" {
  town = school_town()
  expect outcome(town.choose_for_goal(430, limit: 3)) == ("School", true)
  expect outcome(town.choose_for_goal(445, limit: 1)) == ("School", false)
}

test "a goal that the stopping samples can't show is met if the total's whole range is above it" {
  options = Options { choosing_samples: 100, measuring_samples: 1_000_000 }
  plan = school_town().choose_for_goal(438, limit: 1, options: options)
  expect outcome(plan) == ("School", true)
  expect (plan.reach.total.low.to_fixed(1), plan.reach.total.high.to_fixed(1)) == ("439.7", "440.2")
}

test "a goal can be more people than 32 bits can count" {
  plan = ten_billion().choose_for_goal(6_500_000_000, limit: 10)
  expect plan.starters.size == 7 and plan.is_met
}

test "a bad goal, limit, name or option is refused, even if no starter is needed" {
  town = school_town()
  expect town.choose_for_goal(-1, limit: 3) fails :negative_goal(-1)
  expect town.choose_for_goal(each(0, 300), limit: -1) fails :negative_limit(-1)
  expect town.choose_for_goal(0, limit: 3, told: ["Shcool"]) fails :unknown_node("Shcool")
  expect town.choose_for_goal(0, limit: 3, eligible: ["Shcool"]) fails :unknown_node("Shcool")
  options = Options { choosing_samples: 0 }
  expect town.choose_for_goal(0, limit: 0, options: options) fails :bad_sample_count(0)
}

test "a chance just below 1 makes nobody certain, though no sample can tell it from 1" {
  sizes: List<(Text, Int)> = [("A", 5), ("B", 10)]
  nearly = network_of([Arrow { from: "A", to: "B", chance: 0.9999999999999999 }], sizes)
  plan = nearly.choose_for_goal(15, limit: 2)
  expect outcome(plan) == ("A", false) and plan.reach.total.estimate == 15.0

  surely = network_of([Arrow { from: "A", to: "B", chance: 1.0 }], sizes)
  expect surely.choose_for_goal(15, limit: 2) == GoalPlan { ..plan, is_met: true }
}

test "certainty passes through an empty node and a repeated link, and goes by the latest sizes" {
  arrows = [
    Arrow { from: "Mayor", to: "Paper", chance: 1.0 },
    Arrow { from: "Paper", to: "Seniors", chance: 0.5 },
    Arrow { from: "Paper", to: "Seniors", chance: 1.0 },
  ]

  var network = network_of(arrows, [("Mayor", 1), ("Paper", 0), ("Seniors", 200), ("Choir", 30)])
  options = Options { seed: each(0..10) }
  expect outcome(network.choose_for_goal(201, 0, ["Mayor"], [], options)) == ("", true)

  network.set_size("Seniors", 100)
  expect outcome(network.choose_for_goal(101, 0, ["Mayor"], [], options)) == ("", true)
  expect outcome(network.choose_for_goal(201, 0, ["Mayor"], [], options)) == ("", false)
}

test "a plan stops when no node covers a new sample, even if one more would make its goal certain" {
  network = beside_a_city(8_000_000)
  groups: List<Text> = ["Chess club", "Choir", "Scouts"]
  plan = network.choose_for_goal(50, limit: 3, eligible: groups)
  expect outcome(plan) == ("Choir Chess club", false)
  expect plan.starters.all(starter => starter.newly_covered == 1)

  options = Options { choosing_samples: 1_000_000 }
  expect outcome(network.choose_for_goal(50, 3, [], groups, options)) == ("Scouts", true)
}

fn to_two_places(reach: Reach) -> Text {
  "{reach.estimate.to_fixed(2)} ({reach.low.to_fixed(2)} to {reach.high.to_fixed(2)})"
}

const seed_seven = Options {
  choosing_samples: 1000,
  measuring_samples: 500,
  confidence: 0.9,
  seed: 7,
}

test "a seed gives the round that it always has" {
  RoundPlan { starters, reach } = school_town().choose_round(2, ["Choir"], options: seed_seven)
  expect starters.map(one => "{one.name} {one.newly_covered} {one.gain.to_fixed(2)}")
    == ["School 918 436.80", "Scouts 18 10.56"]
  expect to_two_places(reach.told) == "32.64 (24.21 to 42.96)"
  expect to_two_places(reach.added) == "447.36 (437.04 to 455.79)"
  expect to_two_places(reach.total) == "480.00 (477.13 to 480.00)"
}

test "a seed stops a plan where it always has" {
  town = school_town()
  expect outcome(town.choose_for_goal(450, 3, ["Choir"], options: seed_seven)) == ("School", true)

  RoundPlan { starters, reach } = town.choose_round(2, ["Choir"], options: seed_seven)
  expect town.choose_for_goal(460, 3, ["Choir"], options: seed_seven)
    == GoalPlan { starters, reach, is_met: true }
}

test "a plan for a goal is refused for the first thing that's wrong" {
  town = school_town()
  var options = Options { choosing_samples: 0, measuring_samples: -1, confidence: 2.0 }
  expect town.choose_for_goal(-1, -2, ["X"], ["Y"], options) fails :negative_goal(-1)
  expect town.choose_for_goal(1, -2, ["X"], ["Y"], options) fails :negative_limit(-2)
  expect town.choose_for_goal(1, 2, ["X"], ["Y"], options) fails :bad_sample_count(0)
  options.choosing_samples = 100
  expect town.choose_for_goal(1, 2, ["X"], ["Y"], options) fails :bad_sample_count(-1)
  options.measuring_samples = 100
  expect town.choose_for_goal(1, 2, ["X"], ["Y"], options) fails :bad_confidence(_)
  options.confidence = 0.95
  expect town.choose_for_goal(1, 2, ["X"], ["Y"], options) fails :unknown_node("X")
  expect town.choose_for_goal(1, 2, ["Choir"], ["Y"], options) fails :unknown_node("Y")
}

test "a round is refused for the first thing that's wrong" {
  town = school_town()
  var options = Options { choosing_samples: 0, measuring_samples: -1, confidence: 2.0 }
  expect town.choose_round(-1, ["X"], ["Y"], options) fails :bad_sample_count(0)
  options.choosing_samples = 100
  expect town.choose_round(-1, ["X"], ["Y"], options) fails :bad_sample_count(-1)
  options.measuring_samples = 100
  expect town.choose_round(-1, ["X"], ["Y"], options) fails :bad_confidence(_)
  options.confidence = 0.95
  expect town.choose_round(-1, ["X"], ["Y"], options) fails :unknown_node("X")
  expect town.choose_round(-1, ["Choir"], ["Y"], options) fails :unknown_node("Y")
  expect town.choose_round(-1, ["Choir"], ["Scouts"], options) fails :bad_starter_count(-1)
}

test "an estimate is refused for an unknown starter before an unknown told name" {
  expect school_town().estimate_round(["Y"], told: ["X"]) fails :unknown_node("Y")
}

test "an estimate is refused for a bad number of choosing samples, though it draws none" {
  starters = each(List<Text>(), ["School"])
  options = Options { choosing_samples: 0 }
  expect school_town().estimate_reach(starters, options) fails :bad_sample_count(0)
  expect school_town().estimate_round(starters, [], options) fails :bad_sample_count(0)
}

test "any plan is whole, repeatable, and measured just as hand-picked starters are" (
  links: List<(Few, Few, Tenths)>,
  allowed: List<Few>,
  count: Few,
  seed: Int,
) {
  network = network_of(arrows_of(links), sizes_of([1; 5]))
  eligible = names_of(allowed)
  options = Options { choosing_samples: 70, measuring_samples: 50, seed }
  if count > Set.of(allowed).size {
    expect network.choose_starters(count, eligible, options) fails :too_few_eligible(_)
    return
  }

  plan = network.choose_starters(count, eligible, options)
  names = names_in(plan.starters)
  expect names.size == count and Set.of(names).size == count
  expect names.all(name => eligible.has(name))
  expect plan == network.choose_starters(count, eligible.reversed(), options)
  expect plan.reach == network.estimate_reach(names, options)
  expect 0.0 <= plan.reach.low <= plan.reach.estimate <= plan.reach.high <= 5.0
  expect (sum_of_gains(plan.starters) - plan.reach.estimate).abs() < 1e-12
}

// No proof covers the odds. By luck alone, this would fail once in a trillion runs.
test "in any small network, the range holds the true reach" (
  links: FewLinks,
  five: FiveSizes,
  chosen: List<Few>,
  seed: Int,
) {
  arrows = arrows_of(links)
  var network = network_of(arrows, sizes_of(five))
  for n in 0..5 { network.add_node("{n}") }
  people = F64(people_in(network).size)
  starters = names_of(chosen)
  options = Options { measuring_samples: 4000, confidence: 1.0 - 1e-12, seed }
  reach = network.estimate_reach(starters, options)

  // The true reach is a sum of rounded terms, so it can come out just above the whole audience.
  expect reach.low <= min(true_reach(arrows, starters, sizes_of(five)), people) <= reach.high
  expect if people == 0.0 { reach == zero } else { reach.high - reach.low < 0.12 * people }
}

// The truth is worked out by spreading the news forward, with and without the starters.
test "in any small network, each of a round's ranges holds its true figure" (
  links: FewLinks,
  sizes: [Few; 5],
  chosen: List<Few>,
  first_round: List<Few>,
  seed: Int,
) {
  arrows = arrows_of(links)
  network = network_of(arrows, sizes_of(sizes))
  (starters, told) = (names_of(chosen), names_of(first_round))
  options = Options { measuring_samples: 4000, confidence: 1.0 - 1e-12, seed }
  reach = network.estimate_round(starters, told, options)

  people = F64(people_in(network).size)
  alone = min(true_reach(arrows, told, sizes_of(sizes)), people)
  total = min(true_reach(arrows, told + starters, sizes_of(sizes)), people)
  expect reach.told.low <= alone <= reach.told.high
  expect reach.added.low <= total - alone <= reach.added.high
  expect reach.total.low <= total <= reach.total.high
  expect (reach.told.estimate + reach.added.estimate - reach.total.estimate).abs() < 1e-12
}

test "a plan is just what the plain version gives" (
  links: List<(Few, Few, Tenths)>,
  five: FiveSizes,
  ruled_out: List<Few>,
  choosing_samples: FewSamples,
  measuring_samples: FewSamples,
  seed: Int,
) {
  arrows = arrows_of(links)
  network = network_of(arrows, sizes_of(five))
  eligible = network.names().filter(name => not names_of(ruled_out).has(name))
  options = Options { choosing_samples, measuring_samples, seed }
  expect network.choose_starters(eligible.size, eligible, options).starters
    == plain_round(arrows, network, eligible, [], eligible.size, options).starters
}

test "so is a plan whose batches have several blocks" {
  network = network_of(tangle)
  options = Options {
    choosing_samples: 4500,
    measuring_samples: 4321,
    seed: each(Int.min_value(), Int.max_value()),
  }

  expect network.choose_starters(4, options: options).starters
    == plain_round(tangle, network, network.names(), [], 4, options).starters
}

test "a round is just what the plain version gives, and is measured as my own starters are" (
  links: List<(Few, Few, Tenths)>,
  sizes: [Few; 5],
  ruled_out: FewNodes,
  first_round: FewNodes,
  wanted: Few,
  choosing_samples: FewSamples,
  measuring_samples: FewSamples,
  seed: Int,
) {
  arrows = arrows_of(links)
  network = network_of(arrows, sizes_of(sizes))
  eligible = network.names().filter(name => not names_of(ruled_out).has(name))
  told = names_of(first_round)
  options = Options { choosing_samples, measuring_samples, seed }
  left = eligible.count(name => not told.has(name))
  expect network.choose_round(left + 1, told, eligible, options) fails :too_few_eligible(left)

  count = min(wanted, left)
  plan = network.choose_round(count, told, eligible, options)
  expect plan == plain_round(arrows, network, eligible, told, count, options)
  expect plan.reach == network.estimate_round(told + names_in(plan.starters), told, options)
  expect (sum_of_gains(plan.starters) - plan.reach.added.estimate).abs() < 1e-12
}

test "so is a round whose batches have several blocks" {
  network = sized_tangle()
  options = Options { choosing_samples: 4500, measuring_samples: 4321 }
  expect network.choose_round(3, told: ["b"], options: options)
    == plain_round(tangle, network, network.names(), ["b"], 3, options)
}

test "a plan for a goal is just what the plain version gives, and is a round of that size" (
  links: List<(Few, Few, Tenths)>,
  sizes: [Few; 5],
  ruled_out: FewNodes,
  first_round: FewNodes,
  goal: SmallGoal,
  limit: SmallLimit,
  choosing_samples: FewSamples,
  measuring_samples: FewSamples,
  seed: Int,
) {
  arrows = arrows_of(links)
  network = network_of(arrows, sizes_of(sizes))
  eligible = network.names().filter(name => not names_of(ruled_out).has(name))
  told = names_of(first_round)
  options = Options { choosing_samples, measuring_samples, seed }
  plan = network.choose_for_goal(goal, limit, told, eligible, options)
  expect plan == plain_goal_plan(arrows, network, eligible, told, goal, limit, options)
  expect network.choose_round(plan.starters.size, told, eligible, options)
    == RoundPlan { starters: plan.starters, reach: plan.reach }
  expect plan.starters.size <= limit and plan.starters.all(starter => starter.newly_covered > 0)
}

test "so is the plan for each goal in one network, close calls included" {
  network = sized_tangle()
  told: List<Text> = each("", "b").words().map(word => Text(word))
  limit = each(1, 6)
  options = Options {
    choosing_samples: 90,
    measuring_samples: 70,
    confidence: 0.5,
    seed: each(0..4),
  }

  for goal in 0..=52 {
    expect network.choose_for_goal(goal, limit, told, options: options)
      == plain_goal_plan(tangle, network, network.names(), told, goal, limit, options)
  }
}

test "so is the plan for each goal where many links are certain" (
  links: List<(Few, Few, Bool)>,
  sizes: [Few; 5],
  first_round: FewNodes,
  seed: Int,
) {
  arrows = arrows_of(links.map(((from, to, is_sure)) => (from, to, if is_sure { 10 } else { 5 })))
  network = network_of(arrows, sizes_of(sizes))
  told = names_of(first_round)
  options = Options { choosing_samples: 20, measuring_samples: 10, seed }
  for goal in 0..=people_in(network).size {
    expect network.choose_for_goal(goal, 5, told, options: options)
      == plain_goal_plan(arrows, network, network.names(), told, goal, 5, options)
  }
}

test "the starters' luck in the choosing samples doesn't stop a plan early" {
  // Nodes with no links reach just themselves, so it takes 100. On the samples that chose them,
  // about 30 would seem to be enough.
  network = unlinked(1000)
  var starters = 0, met = 0
  for seed in 0..50 {
    options = Options { choosing_samples: 1000, measuring_samples: 1000, seed }
    plan = network.choose_for_goal(100, limit: 1000, options: options)
    starters += plan.starters.size
    if plan.is_met { met += 1 }
  }

  // 100 are certain to be enough, and luck stops a plan a little sooner one time in 40.
  expect 99 * 50 <= starters <= 100 * 50 and met == 50
}

// This goes by the true reach, and knows nothing of how a plan stops. By luck alone, each goal
// would fail once in a trillion runs.
test "in any small network, a goal that's met is truly reached" (
  links: FewLinks,
  sizes: [Few; 5],
  first_round: FewNodes,
  limit: SmallLimit,
  choosing_samples: FewSamples,
  measuring_samples: FewSamples,
  seed: Int,
) {
  arrows = arrows_of(links)
  network = network_of(arrows, sizes_of(sizes))
  told = names_of(first_round)
  options = Options { choosing_samples, measuring_samples, confidence: 1.0 - 1e-12, seed }
  for goal in 0..=people_in(network).size + 1 {
    plan = network.choose_for_goal(goal, limit, told, options: options)
    truth = true_reach(arrows, told + names_in(plan.starters), sizes_of(sizes))
    expect not plan.is_met or truth > F64(goal) - 1e-9
  }
}

test "a plan is met yet truly short no more often than the confidence allows" {
  // Each leader has no people, and reaches 500 on average, so nobody is ever certain to hear. The
  // goal is one person beyond ten leaders, which is as close as a call can be. At a limit of 10
  // only "met" can be wrong, and at 20 so can the place where it stops.
  var network = Network.new()
  for n in 0..20 {
    network.add_link("leader {n}", "group {n}", 0.5)
    network.set_size("leader {n}", 0)
    network.set_size("group {n}", 1000)
  }

  leaders = network.names().filter(name => name.starts_with("leader"))
  (confidence, limit) = (each(0.5, 0.8, 0.95, 0.99), each(10, 20))
  var wrong = 0
  for seed in 0..1000 {
    options = Options { choosing_samples: 300, measuring_samples: 300, confidence, seed }
    plan = network.choose_for_goal(5001, limit, eligible: leaders, options: options)
    if plan.is_met and plan.starters.size <= 10 { wrong += 1 }
  }

  expect F64(wrong) <= 1000.0 * (1.0 - confidence)
}

test "stopping at a goal doesn't make the total's range miss more often than it may" {
  // Each goal is a little above what the told node reaches. A plan that stopped by its own total
  // would keep each lucky one, and measure again after the others. Its range would miss 55% of the
  // time, for the first goal if it went by the low end, and for the second if it went by the
  // estimate.
  network = network_of([], [("told", 1000), ("next", 9000), ("rest", 10_000)])
  goal = each(1001, 1300)
  var misses = 0
  for seed in 0..2000 {
    options = Options { choosing_samples: 200, measuring_samples: 200, confidence: 0.5, seed }
    plan = network.choose_for_goal(goal, 1, ["told"], ["next"], options)
    truth = if plan.starters.is_empty() { 1000.0 } else { 10_000.0 }
    if not plan.reach.total.low <= truth <= plan.reach.total.high { misses += 1 }
  }

  expect misses <= 1000
}

test "no starters are a plan too, even in an empty network" {
  plan = each(Network.new(), network_of(tangle)).choose_starters(0)
  expect plan == Plan { starters: [], reach: zero }
}

test "a choice that can't be made is refused" {
  network = network_of(tangle)
  expect network.choose_starters(-1) fails :bad_starter_count(-1)
  expect network.choose_starters(7) fails :too_few_eligible(6)
  expect Network.new().choose_starters(1) fails :too_few_eligible(0)
  expect network.choose_starters(1, eligible: []) fails :too_few_eligible(0)
  expect network.choose_starters(2, eligible: ["a", "a"]) fails :too_few_eligible(1)
  expect network.choose_starters(1, eligible: ["a", "x"]) fails :unknown_node("x")
  expect network.choose_starters(1, options: Options {
    choosing_samples: 0,
  }) fails :bad_sample_count(0)
}

fn message(problem: Problem) -> Text { "{problem}" }

test message {
  :bad_chance(30.0)      => "a link's chance has to be from 0 to 1, and 30 isn't"
  :bad_confidence(95.0)  => "the confidence has to be between 0 and 1, and 95 isn't"
  :bad_sample_count(0)   => "a number of samples has to be from 1 to 2^32, and 0 isn't"
  :bad_starter_count(-1) => "the number of starters can't be negative, and -1 is"
  :too_few_eligible(2)   => "there are more starters to choose than eligible nodes (2)"
  :unknown_node("x")     => `the network has no node named "x"`
}

expect "{BadSize { size: -1 }}" == "a node's size has to be from 0 to 1,000,000,000, and -1 isn't"
expect "{BadGoal.negative_goal(-1)}" == "the goal can't be negative, and -1 is"
expect "{BadGoal.negative_limit(-2)}" == "the limit on starters can't be negative, and -2 is"
