// Tests of `estimate_reach` and `estimate_round`.
import wordofmouth { Network, Options, RoundReach }
import ./generated { Few, FewLinks, FiveSizes, arrows_of, names_of, sizes_of }
import ./helpers {
  Arrow, all_zero, empty_town, is_about, network_of, quick, school_town, tangle, ten_billion, zero,
}
import ./plain { people_in, true_reach }

// With nobody told.

test "the estimate agrees with the true reach" {
  starters: List<Text> = each("a", "d", "e", "f", "b f", "c e c").words().map(word => Text(word))
  reach = network_of(tangle).estimate_reach(starters, Options { confidence: 0.999 })
  expect reach.low <= true_reach(tangle, starters) <= reach.high
  expect reach.low < reach.estimate < reach.high and reach.high - reach.low < 0.07
}

test "over many seeds, the range misses about as often as the confidence allows" {
  network = network_of(tangle)
  truth = true_reach(tangle, ["a"])
  var misses = 0
  for seed in 0..500 {
    reach = network.estimate_reach(["a"], Options { measuring_samples: 400, confidence: 0.8, seed })
    if not reach.low <= truth <= reach.high { misses += 1 }
  }

  // At most 100 are expected, give or take 9.
  expect 60 <= misses <= 120
}

test "news only follows a link's direction, and never an impossible link" {
  network = network_of([
    Arrow { from: "a", to: "b", chance: 1.0 },
    Arrow { from: "b", to: "a", chance: 0.0 },
  ])

  expect network.estimate_reach(["a"]).estimate == 2.0
  expect (network.estimate_reach(["b"]).estimate - 1.0).abs() < 0.02
}

test "telling nobody reaches nobody" {
  network = each(Network.new(), network_of(tangle))
  expect network.estimate_reach([]) == zero
}

test "there can be more people than 32 bits can count" {
  expect is_about(ten_billion().estimate_reach(["{each(0..10)}"]).estimate, 1e9, 1e10)
}

// With told nodes.

test "my own starter only adds the people whom the told nodes would miss" {
  reach = school_town().estimate_round(["Scouts"], told: ["School"])
  expect is_about(reach.told.estimate, 440.0, 480.0)
  expect is_about(reach.added.estimate, 10.0, 480.0)
  expect is_about(reach.total.estimate, 450.0, 480.0)
  expect reach == school_town().estimate_round(["Scouts", "School"], told: ["School", "School"])
}

test "a starter of my own that's already told is as if left out" {
  reach = school_town().estimate_round(["School"], told: ["School"])
  expect reach.added == zero and reach.total == reach.told
  expect is_about(reach.told.estimate, 440.0, 480.0)
  expect reach == school_town().estimate_round([], told: ["School"])
}

test "with nobody told, the starters add all that they reach" {
  reach = school_town().estimate_reach(["School"], quick)
  expect school_town().estimate_round(["School"], told: [], options: quick)
    == RoundReach { told: zero, added: reach, total: reach }
}

test "a round's figures are all 0 with no people, or with no nodes named" {
  expect empty_town().estimate_round(["Z"], told: ["X"]) == all_zero
  expect each(Network.new(), school_town()).estimate_round([], told: []) == all_zero
}

test "the last of ten billion people can be added" {
  network = ten_billion()
  last = "{each(0..10)}"
  reach = network.estimate_round([last], told: network.names().filter(name => name != last))
  expect is_about(reach.added.estimate, 1e9, 1e10) and reach.total.estimate == 1e10
}

// Refusals.

test "an estimate is refused for an unknown name or a bad option" {
  network = network_of(tangle)
  expect network.estimate_reach(["a", "A"]) fails :unknown_node("A")
  for count in [-1, 0, (1 << 32) + 1] {
    options = Options { measuring_samples: count }
    expect network.estimate_reach(["a"], options) fails :bad_sample_count(_)
  }

  for confidence in [0.0, 1.0, 95.0, F64.nan()] {
    expect network.estimate_reach(["a"], Options { confidence }) fails :bad_confidence(_)
  }
}

test "an estimate is refused for a bad number of choosing samples, though it draws none" {
  starters = each(List<Text>(), ["School"])
  options = Options { choosing_samples: 0 }
  expect school_town().estimate_reach(starters, options) fails :bad_sample_count(0)
  expect school_town().estimate_round(starters, [], options) fails :bad_sample_count(0)
}

test "an estimate is refused if a told name is unknown, even with no starters or no people" {
  expect school_town().estimate_round(["Choir"], told: ["Shcool"]) fails :unknown_node("Shcool")
  expect empty_town().estimate_round([], told: ["X", "W"]) fails :unknown_node("W")
}

test "an estimate is refused for an unknown starter before an unknown told name" {
  expect school_town().estimate_round(["Y"], told: ["X"]) fails :unknown_node("Y")
}

// Generated networks, against their true reach.

// No proof covers the odds. By luck alone, this would fail once in a trillion runs.
test "in any small network, the range holds the true reach" (
  links: FewLinks,
  five: FiveSizes,
  chosen: List<Few>,
  seed: Int,
) {
  arrows = arrows_of(links)
  var network = network_of(arrows, sizes_of(five))
  for n in 0..5 { network.add_node("{n}") }
  people = F64(people_in(network).size)
  starters = names_of(chosen)
  options = Options { measuring_samples: 4000, confidence: 1.0 - 1e-12, seed }
  reach = network.estimate_reach(starters, options)

  // The true reach is a sum of rounded terms, so it can come out just above the whole audience.
  expect reach.low <= min(true_reach(arrows, starters, sizes_of(five)), people) <= reach.high
  expect if people == 0.0 { reach == zero } else { reach.high - reach.low < 0.12 * people }
}

// The truth is worked out by spreading the news forward, with and without the starters.
test "in any small network, each of a round's ranges holds its true figure" (
  links: FewLinks,
  sizes: [Few; 5],
  chosen: List<Few>,
  first_round: List<Few>,
  seed: Int,
) {
  arrows = arrows_of(links)
  network = network_of(arrows, sizes_of(sizes))
  (starters, told) = (names_of(chosen), names_of(first_round))
  options = Options { measuring_samples: 4000, confidence: 1.0 - 1e-12, seed }
  reach = network.estimate_round(starters, told, options)

  people = F64(people_in(network).size)
  alone = min(true_reach(arrows, told, sizes_of(sizes)), people)
  total = min(true_reach(arrows, told + starters, sizes_of(sizes)), people)
  expect reach.told.low <= alone <= reach.told.high
  expect reach.added.low <= total - alone <= reach.added.high
  expect reach.total.low <= total <= reach.total.high
  expect (reach.told.estimate + reach.added.estimate - reach.total.estimate).abs() < 1e-12
}
