// Tests of building a network, and of the refusals' wording. Those of the other calls are in
// tests/.

test "each node is added once, in the order that it's first named" {
  var network = Network.new()
  network.add_link("choir", "scouts", 0.5)
  network.add_node("hermit")
  network.add_node("choir")
  network.add_link("bakers", "scouts", 0.25)
  expect network.names() == ["choir", "scouts", "hermit", "bakers"]
  expect network.links_into[1] == [Link { from: 0, chance: 0.5 }, Link { from: 3, chance: 0.25 }]
}

test "a link may be certain or impossible" {
  var network = Network.new()
  expect network.add_link("a", "b", each(0.0, 1.0)) succeeds
}

test "a link with a bad chance is refused, and adds no nodes" {
  var network = Network.new()
  chance = each(-0.01, 1.01, 30.0, F64.nan(), F64.infinity())
  expect network.add_link("a", "b", chance) fails :bad_chance(_)
  expect network.names().is_empty()
}

test "a size is 1 until it's set, and only setting it again changes it" {
  var network = Network.new()
  network.add_node("choir")
  expect network.size_of("choir") == 1
  network.set_size("choir", 5)
  network.set_size("choir", 7)
  network.add_node("choir")
  network.add_link("choir", "scouts", 0.5)
  network.add_link("bakers", "choir", 0.5)
  expect network.names().map(name => network.size_of(name)) == [7, 1, 1]

  bad = each(-1, 1_000_000_001, (1 << 32) + 5, Int.min_value())
  expect network.set_size("choir", bad) fails BadSize { size: bad }
  expect network.size_of("choir") == 7
}

test "a size may be 0 or a billion" {
  var network = Network.new()
  network.add_node("choir")
  size = each(0, 1_000_000_000)
  network.set_size("choir", size)
  expect network.size_of("choir") == size
}

test "an unknown name's size can't be set or read, and no node is added" {
  var network = Network.new()
  network.add_node("choir")
  expect network.set_size("Choir", each(5, -1)) fails :unknown_node("Choir")
  expect network.size_of("Choir") fails :unknown_node("Choir")
  expect network.names() == ["choir"] and network.size_of("choir") == 1
}

fn message(problem: Problem) -> Text { "{problem}" }

test message {
  :bad_chance(30.0)      => "a link's chance has to be from 0 to 1, and 30 isn't"
  :bad_confidence(95.0)  => "the confidence has to be between 0 and 1, and 95 isn't"
  :bad_sample_count(0)   => "a number of samples has to be from 1 to 2^32, and 0 isn't"
  :bad_starter_count(-1) => "the number of starters can't be negative, and -1 is"
  :too_few_eligible(2)   => "there are more starters to choose than eligible nodes (2)"
  :unknown_node("x")     => `the network has no node named "x"`
}

expect "{BadSize { size: -1 }}" == "a node's size has to be from 0 to 1,000,000,000, and -1 isn't"
expect "{BadGoal.negative_goal(-1)}" == "the goal can't be negative, and -1 is"
expect "{BadGoal.negative_limit(-2)}" == "the limit on starters can't be negative, and -2 is"
