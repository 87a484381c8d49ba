test "each node is added once, in the order that it's first named" {
  var network = Network.new()
  network.add_link("choir", "scouts", 0.5)
  network.add_node("hermit")
  network.add_node("choir")
  network.add_link("bakers", "scouts", 0.25)
  expect network.names() == ["choir", "scouts", "hermit", "bakers"]
  expect network.links_into[1] == [Link { from: 0, chance: 0.5 }, Link { from: 3, chance: 0.25 }]
}

test "a link may be certain or impossible" {
  var network = Network.new()
  expect network.add_link("a", "b", each(0.0, 1.0)) succeeds
}

test "a link with a bad chance is refused, and adds no nodes" {
  var network = Network.new()
  chance = each(-0.01, 1.01, 30.0, F64.nan(), F64.infinity())
  expect network.add_link("a", "b", chance) fails :bad_chance(_)
  expect network.names().is_empty()
}
