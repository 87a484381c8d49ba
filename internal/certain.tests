const sizes: List<NodeSize> = [1, 2, 0, 4, 8, 16]

// With so few nodes, cycles, self-links and repeated links are common.
type Few = u32 where it < 6
data Arrow { from: Few, to: Few, is_sure: Bool }

// The plain version starts again for each list of sources.
fn plain_people(arrows: [Arrow], sources: [Node]) -> Int {
  var heard = Set.of(sources)
  for _ in sizes {
    for arrow in arrows {
      if arrow.is_sure and heard.has(arrow.from) { heard.add(arrow.to) }
    }
  }

  heard.keys().sum(node => Int(sizes[node]))
}

test "after each new source, the count is the plain version's" (
  arrows: List<Arrow>,
  first: List<Few>,
  later: List<Few>,
) {
  var links_into = List.filled(6, List<Link>()), sure_links_from = List.filled(6, List<Node>())
  for Arrow { from, to, is_sure } in arrows {
    links_into[to].push(Link { from, chance: if is_sure { 1.0 } else { 0.5 } })
    if is_sure { sure_links_from[from].push(to) }
  }

  told_nodes = first.map(node => Node(node))
  var certain = Certain.new(links_into, sure_links_from, sizes), sources = copy told_nodes
  certain.add_all(told_nodes)
  expect certain.people == plain_people(arrows, sources)
  for source in later {
    certain.add(source)
    sources.push(source)
    expect certain.people == plain_people(arrows, sources)
  }
}
