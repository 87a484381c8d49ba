// Tests of `choose_round`.
import wordofmouth { Options, RoundPlan, RoundReach, Starter }
import ./generated { Few, FewNodes, FewSamples, Tenths, arrows_of, names_of, sizes_of }
import ./helpers {
  all_zero, beside_a_city, empty_town, is_about, names_in, network_of, quick, school_town,
  seed_seven, sized_tangle, sum_of_gains, sure_network, tangle, to_two_places, zero,
}
import ./plain { plain_round }

// Who is chosen, and what they add.

test "a second round goes to the people whom the first would miss" {
  one = school_town().choose_round(1, told: ["School"])
  expect names_in(one.starters) == ["Choir"]
  expect is_about(one.reach.told.estimate, 440.0, 480.0)
  expect is_about(one.reach.added.estimate, 30.0, 480.0)
  expect is_about(one.reach.total.estimate, 470.0, 480.0)

  two = school_town().choose_round(2, told: ["School"])
  expect names_in(two.starters) == ["Choir", "Scouts"] and two.reach.total.estimate == 480.0
  expect is_about(two.starters[0].gain, 30.0, 480.0) and is_about(two.starters[1].gain, 10.0, 480.0)
  expect school_town().choose_round(3, told: ["School"]) fails :too_few_eligible(2)
}

test "when the told nodes reach everyone, the starters get no credit, but some doubt is left" {
  plan = sure_network([("A", "B C")]).choose_round(2, told: ["A"])
  expect plan.starters == [
    Starter { name: "B", gain: 0.0, newly_covered: 0 },
    Starter { name: "C", gain: 0.0, newly_covered: 0 },
  ]

  RoundReach { told, added, total } = plan.reach
  expect told.estimate == 3.0 and total.estimate == 3.0
  expect added.estimate == 0.0 and added.low == 0.0 and added.high.to_fixed(5) == "0.00011"
}

test "with no people, a round's starters are the earliest that aren't told" {
  expect empty_town().choose_round(2, told: ["X"]) == RoundPlan {
    starters: [
      Starter { name: "Y", gain: 0.0, newly_covered: 0 },
      Starter { name: "Z", gain: 0.0, newly_covered: 0 },
    ],
    reach: all_zero,
  }
}

test "a round with no starters still says what the told nodes reach, even if that's everyone" {
  plan = school_town().choose_round(0, told: ["Choir", "Scouts", "School"], options: quick)
  expect plan.starters.is_empty() and plan.reach.added == zero
  expect plan.reach.told.estimate == 480.0 and plan.reach.total == plan.reach.told
}

test "a group that's too small to be in any sample still beats a node that reaches nobody" {
  plan = beside_a_city(1_000_000).choose_round(3, told: ["City"])
  expect names_in(plan.starters) == ["Scouts", "Choir", "Chess club"]
}

test "a seed gives the round that it always has" {
  RoundPlan { starters, reach } = school_town().choose_round(2, ["Choir"], options: seed_seven)
  expect starters.map(one => "{one.name} {one.newly_covered} {one.gain.to_fixed(2)}")
    == ["School 918 436.80", "Scouts 18 10.56"]
  expect to_two_places(reach.told) == "32.64 (24.21 to 42.96)"
  expect to_two_places(reach.added) == "447.36 (437.04 to 455.79)"
  expect to_two_places(reach.total) == "480.00 (477.13 to 480.00)"
}

// Refusals.

test "a told node isn't eligible even if it's listed, and counts once" {
  told: List<Text> = ["School", "School"]
  eligible: List<Text> = ["School", "Scouts"]
  plan = school_town().choose_round(1, told, eligible)
  expect names_in(plan.starters) == ["Scouts"] and is_about(plan.starters[0].gain, 10.0, 480.0)
  expect school_town().choose_round(2, told, eligible) fails :too_few_eligible(1)
  expect school_town().choose_round(each(0, 1), told: ["Shcool"]) fails :unknown_node("Shcool")
}

test "a round is refused for the first thing that's wrong" {
  town = school_town()
  var options = Options { choosing_samples: 0, measuring_samples: -1, confidence: 2.0 }
  expect town.choose_round(-1, ["X"], ["Y"], options) fails :bad_sample_count(0)
  options.choosing_samples = 100
  expect town.choose_round(-1, ["X"], ["Y"], options) fails :bad_sample_count(-1)
  options.measuring_samples = 100
  expect town.choose_round(-1, ["X"], ["Y"], options) fails :bad_confidence(_)
  options.confidence = 0.95
  expect town.choose_round(-1, ["X"], ["Y"], options) fails :unknown_node("X")
  expect town.choose_round(-1, ["Choir"], ["Y"], options) fails :unknown_node("Y")
  expect town.choose_round(-1, ["Choir"], ["Scouts"], options) fails :bad_starter_count(-1)
}

// Against the plain version.

test "a round is just what the plain version gives, and is measured as my own starters are" (
  links: List<(Few, Few, Tenths)>,
  sizes: [Few; 5],
  ruled_out: FewNodes,
  first_round: FewNodes,
  wanted: Few,
  choosing_samples: FewSamples,
  measuring_samples: FewSamples,
  seed: Int,
) {
  arrows = arrows_of(links)
  network = network_of(arrows, sizes_of(sizes))
  eligible = network.names().filter(name => not names_of(ruled_out).has(name))
  told = names_of(first_round)
  options = Options { choosing_samples, measuring_samples, seed }
  left = eligible.count(name => not told.has(name))
  expect network.choose_round(left + 1, told, eligible, options) fails :too_few_eligible(left)

  count = min(wanted, left)
  plan = network.choose_round(count, told, eligible, options)
  expect plan == plain_round(arrows, network, eligible, told, count, options)
  expect plan.reach == network.estimate_round(told + names_in(plan.starters), told, options)
  expect (sum_of_gains(plan.starters) - plan.reach.added.estimate).abs() < 1e-12
}

test "a round whose batches have several blocks is just what the plain version gives" {
  network = sized_tangle()
  options = Options { choosing_samples: 4500, measuring_samples: 4321 }
  expect network.choose_round(3, told: ["b"], options: options)
    == plain_round(tangle, network, network.names(), ["b"], 3, options)
}
