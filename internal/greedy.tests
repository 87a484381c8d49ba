import ./set_helpers { set_of }

// With so few sizes, ties between equal ones are common too.
type FewPeople = u32 where it < 3
pub data Rival { samples: List<u8>, size: FewPeople = 1, is_candidate: Bool = true }

fn picks_from(rivals: [Rival], count: Size) -> List<Pick> {
  sizes = rivals.map(rival => NodeSize(rival.size))
  choose(
    rivals.map(rival => set_of(rival.samples)),
    256,
    sizes,
    rivals.map(rival => rival.is_candidate),
    count,
  )
}

// The plain version counts every node's samples again for each pick.
pub fn plain_picks(rivals: [Rival], count: Size) -> List<Pick> {
  var covered = Set<u8>(), picks = List<Pick>()
  for _ in 0..count {
    var best: Pick? = none
    for node, rival in rivals {
      if not rival.is_candidate or picks.any(pick => pick.node == node) { continue }
      newly_covered = Set.of(rival.samples).difference(covered).size
      if best is some(leader)
          and (newly_covered, rival.size) <= (leader.newly_covered, leader.size) {
        continue
      }

      best = Pick { node: Node(node), size: rival.size, newly_covered }
    }

    pick = best else break
    covered.extend(rivals[pick.node].samples)
    picks.push(pick)
  }

  picks
}

test "the picks are the plain version's" (rivals: List<Rival>, count: u8) {
  expect picks_from(rivals, count) == plain_picks(rivals, count)
}

test "the picks are the plain version's for every way that three nodes can share three samples" {
  // The samples are in different blocks.
  subsets: List<List<u8>> = [[], [0], [40], [80], [0, 40], [0, 80], [40, 80], [0, 40, 80]]
  for a in subsets {
    for b in subsets {
      for c in subsets {
        rivals = [Rival { samples: a }, Rival { samples: b }, Rival { samples: c }]
        expect picks_from(rivals, 3) == plain_picks(rivals, 3)
      }
    }
  }
}

test "a node that falls into a tie loses it to an earlier node" {
  rivals = [
    Rival { samples: [9] },
    Rival { samples: [1, 2, 8] },
    Rival { samples: [1, 2, 3, 4] },
    Rival { samples: [1, 2, 3, 4, 5], is_candidate: false },
    Rival { samples: [1, 2] },
  ]

  picks = picks_from(rivals, 9).map(pick => (Int(pick.node), pick.newly_covered))
  expect picks == [(2, 4), (0, 1), (1, 1), (4, 0)]
}
