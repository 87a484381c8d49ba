const node_count = 6

// With so few nodes, cycles, self-links and repeated links are common.
type Few = u32 where it < node_count
data Arrow { from: Few, to: Few, is_open: Bool }

// An open link has the chance 1, and a closed one has 0.
fn links_of(arrows: [Arrow]) -> List<List<Link>> {
  var links_into = List.filled(node_count, List<Link>())
  for arrow in arrows {
    links_into[arrow.to].push(Link { from: arrow.from, chance: F64(Int(arrow.is_open)) })
  }

  links_into
}

// The plain version spreads the news forward.
fn reaches(arrows: [Arrow], start: Node, target: Node) -> Bool {
  var told = Set.of([start])
  for _ in 0..node_count {
    for arrow in arrows {
      if arrow.is_open and told.has(arrow.from) { told.add(arrow.to) }
    }
  }

  told.has(target)
}

test "each walk finds just the nodes that reach its target" (
  arrows: List<Arrow>,
  targets: List<Few>,
) {
  links_into = links_of(arrows)
  var walker = Walker.new(node_count)
  for target in targets {
    walker.clear()
    walker.walk_back(links_into, target, (_, _, chance) => chance == 1.0)
    expected = List.filled_by(node_count, n => Node(n)).filter(n => reaches(arrows, n, target))
    expect walker.found.sorted() == expected
  }
}

test "no link is tried twice" (arrows: List<Arrow>, target: Few) {
  links_into = links_of(arrows)
  var walker = Walker.new(node_count), tries = List<(Node, Size)>()
  walker.walk_back(links_into, target, (to, at, chance) => {
    tries.push((to, at))
    chance == 1.0
  })

  expect Set.of(tries).size == tries.size
}

test "a node that's reached by two paths has its link tried once" {
  pairs: List<(Few, Few)> = [(1, 0), (2, 0), (3, 1), (3, 2), (4, 3), (0, 4)]
  links_into = links_of(pairs.map(((from, to)) => Arrow { from, to, is_open: true }))
  var walker = Walker.new(node_count), tries = 0
  walker.walk_back(links_into, 0, (_, _, _) => {
    tries += 1
    true
  })

  expect walker.found == [0, 1, 2, 3, 4] and tries == 6
}
