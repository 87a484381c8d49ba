// The networks that the tests share, and ways to look at an answer. This isn't a .tests file, since
// the built program in many_seeds/ uses it too.
import wordofmouth { GoalPlan, Network, Options, Reach, RoundReach, Starter }

pub data Arrow { from: Text, to: Text, chance: F64 }

// The nodes that have sizes come first, in their order.
pub fn network_of(arrows: [Arrow], sizes: [(Text, Int)] = []) -> Network {
  var network = Network.new()
  for (name, size) in sizes {
    network.add_node(name)
    network.set_size(name, size)
  }

  for arrow in arrows { network.add_link(arrow.from, arrow.to, arrow.chance) }
  network
}

// Each pair is a node and the nodes that it's sure to tell.
pub fn sure_network(tellers: [(Str, Str)]) -> Network {
  var network = Network.new()
  for (from, listeners) in tellers {
    for to in listeners.words() { network.add_link(from, to, 1.0) }
  }

  network
}

// Any n of these nodes reach exactly n people.
pub fn unlinked(count: Size) -> Network {
  var network = Network.new()
  for n in 0..count { network.add_node("{n}") }
  network
}

// This has two paths from a to d, a cycle, a repeated link and a self-link.
pub const tangle: List<Arrow> = [
  Arrow { from: "a", to: "b", chance: 0.7 },
  Arrow { from: "a", to: "c", chance: 0.4 },
  Arrow { from: "b", to: "d", chance: 0.5 },
  Arrow { from: "c", to: "d", chance: 0.9 },
  Arrow { from: "d", to: "a", chance: 0.2 },
  Arrow { from: "d", to: "e", chance: 0.3 },
  Arrow { from: "d", to: "e", chance: 0.3 },
  Arrow { from: "e", to: "e", chance: 0.8 },
  Arrow { from: "f", to: "c", chance: 0.1 },
]

pub fn sized_tangle() -> Network {
  network_of(tangle, [("a", 0), ("c", 30), ("e", 7), ("f", 12)])
}

pub fn school_town() -> Network {
  sizes: List<(Text, Int)> = [("School", 400), ("Scouts", 50), ("Choir", 30)]
  network_of([Arrow { from: "School", to: "Scouts", chance: 0.8 }], sizes)
}

pub fn empty_town() -> Network {
  network_of([Arrow { from: "Z", to: "X", chance: 1.0 }], [("X", 0), ("Y", 0), ("Z", 0)])
}

pub fn beside_a_city(city: Int) -> Network {
  network_of(
    [],
    [("Newspaper", 0), ("City", city), ("Chess club", 6), ("Choir", 30), ("Scouts", 50)],
  )
}

pub fn ten_billion() -> Network {
  network_of([], List.filled_by(10, n => ("{n}", 1_000_000_000)))
}

// A, B and C are sure to tell each other, and nobody tells D.
pub fn ring_and_hermit() -> Network {
  var network = sure_network([("A", "B"), ("B", "C"), ("C", "A")])
  network.add_node("D")
  network
}

pub const quick = Options { choosing_samples: 5000, measuring_samples: 5000 }

pub const seed_seven = Options {
  choosing_samples: 1000,
  measuring_samples: 500,
  confidence: 0.9,
  seed: 7,
}

pub const zero = Reach { estimate: 0.0, low: 0.0, high: 0.0 }
pub const all_zero = RoundReach { told: zero, added: zero, total: zero }

pub fn names_in(starters: [Starter]) -> List<Text> { starters.map(starter => starter.name) }

// Returns the starters' names with spaces between them, and whether the goal is met.
pub fn outcome(plan: GoalPlan) -> (Text, Bool) { (names_in(plan.starters).join(" "), plan.is_met) }

pub fn sum_of_gains(starters: [Starter]) -> F64 {
  var sum = 0.0
  for starter in starters { sum += starter.gain }
  sum
}

// Allows for the luck of 100,000 samples among this many people: over six standard errors.
pub fn is_about(found: F64, expected: F64, people: F64) -> Bool {
  (found - expected).abs() <= 0.02 * (expected * (people - expected)).sqrt()
}

pub fn to_two_places(reach: Reach) -> Text {
  "{reach.estimate.to_fixed(2)} ({reach.low.to_fixed(2)} to {reach.high.to_fixed(2)})"
}
