test "each node is added once, in the order that it's first named" {
  var network = Network.new()
  network.add_link("choir", "scouts", 0.5)
  network.add_node("hermit")
  network.add_node("choir")
  network.add_link("bakers", "scouts", 0.25)
  expect network.names() == ["choir", "scouts", "hermit", "bakers"]
  expect network.links_into[1] == [Link { from: 0, chance: 0.5 }, Link { from: 3, chance: 0.25 }]
}

test "a link may be certain or impossible" {
  var network = Network.new()
  expect network.add_link("a", "b", each(0.0, 1.0)) succeeds
}

test "a link with a bad chance is refused, and adds no nodes" {
  var network = Network.new()
  chance = each(-0.01, 1.01, 30.0, F64.nan(), F64.infinity())
  expect network.add_link("a", "b", chance) fails :bad_chance(_)
  expect network.names().is_empty()
}

data Arrow { from: Text, to: Text, chance: F64 }

fn network_of(arrows: [Arrow]) -> Network {
  var network = Network.new()
  for arrow in arrows { network.add_link(arrow.from, arrow.to, arrow.chance) }
  network
}

// The plain version goes through every way that the links could turn out, and spreads the news
// forward.
fn true_reach(arrows: [Arrow], starters: [Text]) -> F64 {
  var reach = 0.0
  for outcome in 0..(1 << arrows.size) {
    var weight = 1.0, open = List<Arrow>()
    for at, arrow in arrows {
      is_open = ((outcome >> at) & 1) == 1
      weight *= if is_open { arrow.chance } else { 1.0 - arrow.chance }
      if is_open { open.push(arrow) }
    }

    var told = Set.of(starters)
    for _ in open {
      for arrow in open {
        if told.has(arrow.from) { told.add(arrow.to) }
      }
    }

    reach += weight * F64(told.size)
  }

  reach
}

// This has two paths from a to d, a cycle, a repeated link and a self-link.
const tangle: List<Arrow> = [
  Arrow { from: "a", to: "b", chance: 0.7 },
  Arrow { from: "a", to: "c", chance: 0.4 },
  Arrow { from: "b", to: "d", chance: 0.5 },
  Arrow { from: "c", to: "d", chance: 0.9 },
  Arrow { from: "d", to: "a", chance: 0.2 },
  Arrow { from: "d", to: "e", chance: 0.3 },
  Arrow { from: "d", to: "e", chance: 0.3 },
  Arrow { from: "e", to: "e", chance: 0.8 },
  Arrow { from: "f", to: "c", chance: 0.1 },
]

test "the estimate agrees with the true reach" {
  starters: List<Text> = each("a", "d", "e", "f", "b f", "c e c").words().map(word => Text(word))
  reach = network_of(tangle).estimate_reach(starters, Options { confidence: 0.999 })
  expect reach.low <= true_reach(tangle, starters) <= reach.high
  expect reach.low < reach.estimate < reach.high and reach.high - reach.low < 0.07
}

test "over many seeds, the range misses about as often as the confidence allows" {
  network = network_of(tangle)
  truth = true_reach(tangle, ["a"])
  var misses = 0
  for seed in 0..500 {
    reach = network.estimate_reach(["a"], Options { measuring_samples: 400, confidence: 0.8, seed })
    if not reach.low <= truth <= reach.high { misses += 1 }
  }

  // At most 100 are expected, give or take 9.
  expect 60 <= misses <= 120
}

test "news only follows a link's direction, and never an impossible link" {
  network = network_of([
    Arrow { from: "a", to: "b", chance: 1.0 },
    Arrow { from: "b", to: "a", chance: 0.0 },
  ])

  expect network.estimate_reach(["a"]).estimate == 2.0
  expect (network.estimate_reach(["b"]).estimate - 1.0).abs() < 0.02
}

test "telling nobody reaches nobody" {
  network = each(Network.new(), network_of(tangle))
  expect network.estimate_reach([]) == Reach { estimate: 0.0, low: 0.0, high: 0.0 }
}

test "an estimate is refused for an unknown name or a bad option" {
  network = network_of(tangle)
  expect network.estimate_reach(["a", "A"]) fails :unknown_node("A")
  for count in [-1, 0, (1 << 32) + 1] {
    options = Options { measuring_samples: count }
    expect network.estimate_reach(["a"], options) fails :bad_sample_count(_)
  }

  for confidence in [0.0, 1.0, 95.0, F64.nan()] {
    expect network.estimate_reach(["a"], Options { confidence }) fails :bad_confidence(_)
  }
}
