// Tests of `choose_starters`.
import tasks
import wordofmouth { Network, Options, Plan, Starter }
import ./generated { Few, FewSamples, FiveSizes, Tenths, arrows_of, names_of, sizes_of }
import ./helpers {
  Arrow, empty_town, is_about, names_in, network_of, quick, sum_of_gains, sure_network, tangle,
  unlinked, zero,
}
import ./plain { plain_round, true_reach }

// Who is chosen.

test "the second starter is the one with new listeners, and not the second loudest" {
  network = sure_network([("echo", "1 2 3 4"), ("small", "7 8"), ("loud", "1 2 3 4 5 6")])
  plan = network.choose_starters(2)
  expect names_in(plan.starters) == ["loud", "small"]
  expect (plan.starters[0].gain - 7.0).abs() < 0.1 and (plan.starters[1].gain - 3.0).abs() < 0.1
  expect plan.reach.low <= 10.0 <= plan.reach.high
}

test "each starter truly adds the most, and its gain is what it adds" {
  network = network_of(tangle)
  plan = network.choose_starters(3)
  var earlier = List<Text>()
  for starter in plan.starters {
    reach = true_reach(tangle, earlier + [starter.name])
    expect network.names().all(rival => true_reach(tangle, earlier + [rival]) <= reach)
    expect (starter.gain - (reach - true_reach(tangle, earlier))).abs() < 0.04
    earlier.push(starter.name)
  }
}

test "a node that isn't eligible is never chosen, but still passes the news on" {
  network = sure_network([("mayor", "clerk"), ("clerk", "radio"), ("radio", "1 2"), ("shop", "3")])
  plan = network.choose_starters(1, eligible: ["shop", "clerk"], options: quick)
  expect names_in(plan.starters) == ["clerk"] and plan.reach.low <= 4.0 <= plan.reach.high
}

test "choosing among a few groups needs little memory, however many people hear the news" {
  // The residents pass the news around a ring, so every sample holds them all. Keeping each one's
  // samples would take over 10 MB.
  var network = sure_network([("choir", "0"), ("scouts", "1 cub")])
  for n in 0..1000 { network.add_link("{n}", "{(n + 1) % 1000}", 1.0) }
  options = Options { choosing_samples: 30_000, measuring_samples: 100 }
  plan = tasks.isolated(
    limits: tasks.Limits { memory: 2 << 20 },
    () => network.choose_starters(2, ["choir", "scouts"], options),
  )

  expect names_in(plan.starters) == ["scouts", "choir"]
}

test "a starter's luck in the choosing samples doesn't flatter its reach" {
  // Ten nodes with no links reach just themselves. On the 30 samples that chose them, they would
  // seem to reach over 300.
  network = unlinked(1000)
  var total = 0.0
  for seed in 0..100 {
    options = Options { choosing_samples: 30, measuring_samples: 30, seed }
    plan = network.choose_starters(10, options: options)
    expect plan.starters.all(starter => starter.newly_covered >= 1)
    total += plan.reach.estimate
  }

  expect 4.0 < total / 100.0 < 16.0
}

test "no starters are a plan too, even in an empty network" {
  plan = each(Network.new(), network_of(tangle)).choose_starters(0)
  expect plan == Plan { starters: [], reach: zero }
}

// Sizes and ties.

test "a large group that tells nobody beats a few small ones" {
  arrows = [Arrow { from: "A", to: "B", chance: 1.0 }, Arrow { from: "A", to: "C", chance: 1.0 }]
  network = network_of(arrows, [("A", 10), ("B", 10), ("C", 10), ("D", 100)])
  plan = network.choose_starters(2)
  expect names_in(plan.starters) == ["D", "A"] and plan.reach.estimate == 130.0
  expect is_about(plan.starters[0].gain, 100.0, 130.0)
  expect is_about(plan.starters[1].gain, 30.0, 130.0)

  var unsized = network_of(arrows)
  unsized.add_node("D")
  expect names_in(unsized.choose_starters(2).starters)[0] == "A"
}

test "a node of size 0 passes the news on, and can be a starter" {
  arrows = [
    Arrow { from: "Paper", to: "Seniors", chance: 0.8 },
    Arrow { from: "Paper", to: "Parents", chance: 0.8 },
  ]

  sizes: List<(Text, Int)> = [("Paper", 0), ("Seniors", 200), ("Parents", 300)]
  plan = network_of(arrows, sizes).choose_starters(3)
  expect names_in(plan.starters) == ["Paper", "Parents", "Seniors"]
  for at, gain in [400.0, 60.0, 40.0] { expect is_about(plan.starters[at].gain, gain, 500.0) }
}

test "a node of size 0 is never a target" {
  network = network_of([], [("a", 0), ("b", 0), ("one", 1), ("c", 0)])
  expect network.estimate_reach(["a", "b", "c"], quick).estimate == 0.0
  expect network.choose_starters(2, options: quick).starters == [
    Starter { name: "one", gain: 1.0, newly_covered: 5000 },
    Starter { name: "a", gain: 0.0, newly_covered: 0 },
  ]
}

test "with no people, every figure is 0, and the starters are the earliest that are eligible" {
  plan = empty_town().choose_starters(2, eligible: ["Z", "Y"])
  expect plan.starters == [
    Starter { name: "Y", gain: 0.0, newly_covered: 0 },
    Starter { name: "Z", gain: 0.0, newly_covered: 0 },
  ]

  expect plan.reach == zero and empty_town().estimate_reach(["Z"]) == zero
}

test "ties of one size go to the node that was added first, even when there's nothing left to gain" {
  network = sure_network([("m", "z"), ("z", "a"), ("a", "m")])
  plan = network.choose_starters(3, eligible: ["a", "z", "m"], options: quick)
  expect plan.starters == [
    Starter { name: "m", gain: 3.0, newly_covered: 5000 },
    Starter { name: "z", gain: 0.0, newly_covered: 0 },
    Starter { name: "a", gain: 0.0, newly_covered: 0 },
  ]
}

test "a tie goes to the larger node, and between equal sizes to the one that was added first" {
  var network = sure_network([("A", "B C D")])
  expect names_in(network.choose_starters(4).starters) == ["A", "B", "C", "D"]
  for (name, size) in [("A", 5), ("B", 2), ("C", 9), ("D", 9)] { network.set_size(name, size) }
  expect names_in(network.choose_starters(4).starters) == ["A", "C", "D", "B"]
}

// Refusals.

test "a choice that can't be made is refused" {
  network = network_of(tangle)
  expect network.choose_starters(-1) fails :bad_starter_count(-1)
  expect network.choose_starters(7) fails :too_few_eligible(6)
  expect Network.new().choose_starters(1) fails :too_few_eligible(0)
  expect network.choose_starters(1, eligible: []) fails :too_few_eligible(0)
  expect network.choose_starters(2, eligible: ["a", "a"]) fails :too_few_eligible(1)
  expect network.choose_starters(1, eligible: ["a", "x"]) fails :unknown_node("x")
  expect network.choose_starters(1, options: Options {
    choosing_samples: 0,
  }) fails :bad_sample_count(0)
}

// Generated networks, and the plain version.

test "any plan is whole, repeatable, and measured just as hand-picked starters are" (
  links: List<(Few, Few, Tenths)>,
  allowed: List<Few>,
  count: Few,
  seed: Int,
) {
  network = network_of(arrows_of(links), sizes_of([1; 5]))
  eligible = names_of(allowed)
  options = Options { choosing_samples: 70, measuring_samples: 50, seed }
  if count > Set.of(allowed).size {
    expect network.choose_starters(count, eligible, options) fails :too_few_eligible(_)
    return
  }

  plan = network.choose_starters(count, eligible, options)
  names = names_in(plan.starters)
  expect names.size == count and Set.of(names).size == count
  expect names.all(name => eligible.has(name))
  expect plan == network.choose_starters(count, eligible.reversed(), options)
  expect plan.reach == network.estimate_reach(names, options)
  expect 0.0 <= plan.reach.low <= plan.reach.estimate <= plan.reach.high <= 5.0
  expect (sum_of_gains(plan.starters) - plan.reach.estimate).abs() < 1e-12
}

test "a plan is just what the plain version gives" (
  links: List<(Few, Few, Tenths)>,
  five: FiveSizes,
  ruled_out: List<Few>,
  choosing_samples: FewSamples,
  measuring_samples: FewSamples,
  seed: Int,
) {
  arrows = arrows_of(links)
  network = network_of(arrows, sizes_of(five))
  eligible = network.names().filter(name => not names_of(ruled_out).has(name))
  options = Options { choosing_samples, measuring_samples, seed }
  expect network.choose_starters(eligible.size, eligible, options).starters
    == plain_round(arrows, network, eligible, [], eligible.size, options).starters
}

test "a plan whose batches have several blocks is just what the plain version gives" {
  network = network_of(tangle)
  options = Options {
    choosing_samples: 4500,
    measuring_samples: 4321,
    seed: each(Int.min_value(), Int.max_value()),
  }

  expect network.choose_starters(4, options: options).starters
    == plain_round(tangle, network, network.names(), [], 4, options).starters
}
