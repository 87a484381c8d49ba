import ./set_helpers { set_of }

// With so few sizes, ties between equal ones are common too.
type FewPeople = u32 where it < 3
pub data Candidate { samples: List<u8>, size: FewPeople = 1, is_eligible: Bool = true }

fn picks_from(candidates: [Candidate], count: Size) -> List<Pick> {
  sizes = candidates.map(c => NodeSize(c.size))
  choose(
    candidates.map(c => set_of(c.samples)),
    256,
    sizes,
    candidates.map(c => c.is_eligible),
    count,
  )
}

// The plain version counts every node's samples again for each pick.
pub fn plain_picks(candidates: [Candidate], count: Size) -> List<Pick> {
  var covered = Set<u8>(), picks = List<Pick>()
  for _ in 0..count {
    var best: Pick? = none
    for node, candidate in candidates {
      if not candidate.is_eligible or picks.any(pick => pick.node == node) { continue }
      newly_covered = Set.of(candidate.samples).difference(covered).size
      if best is some(leader)
          and (newly_covered, candidate.size) <= (leader.newly_covered, leader.size) {
        continue
      }

      best = Pick { node: Node(node), size: candidate.size, newly_covered }
    }

    pick = best else break
    covered.extend(candidates[pick.node].samples)
    picks.push(pick)
  }

  picks
}

test "the picks are the plain version's" (candidates: List<Candidate>, count: u8) {
  expect picks_from(candidates, count) == plain_picks(candidates, count)
}

test "so are the picks for every way that three nodes can share three samples" {
  // The samples are in different blocks.
  subsets: List<List<u8>> = [[], [0], [40], [80], [0, 40], [0, 80], [40, 80], [0, 40, 80]]
  for a in subsets {
    for b in subsets {
      for c in subsets {
        candidates = [Candidate { samples: a }, Candidate { samples: b }, Candidate { samples: c }]
        expect picks_from(candidates, 3) == plain_picks(candidates, 3)
      }
    }
  }
}

test "a node that falls into a tie loses it to an earlier node" {
  candidates = [
    Candidate { samples: [9] },
    Candidate { samples: [1, 2, 8] },
    Candidate { samples: [1, 2, 3, 4] },
    Candidate { samples: [1, 2, 3, 4, 5], is_eligible: false },
    Candidate { samples: [1, 2] },
  ]

  picks = picks_from(candidates, 9).map(pick => (Int(pick.node), pick.newly_covered))
  expect picks == [(2, 4), (0, 1), (1, 1), (4, 0)]
}
