import ./cascade { Link }
import ./set_helpers { set_of }

// With so few sizes, ties between equal ones are common too.
type FewPeople = u32 where it < 3
data Candidate { samples: List<u8>, size: FewPeople = 1, is_eligible: Bool = true }

fn picks_from(candidates: [Candidate], count: Size) -> List<Pick> {
  sizes = candidates.map(c => NodeSize(c.size))
  choose(
    candidates.map(c => set_of(c.samples)),
    256,
    sizes,
    candidates.map(c => c.is_eligible),
    count,
  )
}

// The plain version counts every node's samples again for each pick.
fn plain_picks(candidates: [Candidate], count: Size) -> List<Pick> {
  var covered = Set<u8>(), picks = List<Pick>()
  for _ in 0..count {
    var best: Pick? = none
    for node, candidate in candidates {
      if not candidate.is_eligible or picks.any(pick => pick.node == node) { continue }
      newly_covered = Set.of(candidate.samples).difference(covered).size
      if best is some(leader)
          and (newly_covered, candidate.size) <= (leader.newly_covered, leader.size) {
        continue
      }

      best = Pick { node: Node(node), size: candidate.size, newly_covered }
    }

    pick = best else break
    covered.extend(candidates[pick.node].samples)
    picks.push(pick)
  }

  picks
}

test "the picks are the plain version's" (candidates: List<Candidate>, count: u8) {
  expect picks_from(candidates, count) == plain_picks(candidates, count)
}

test "so are the picks for every way that three nodes can share three samples" {
  // The samples are in different blocks.
  subsets: List<List<u8>> = [[], [0], [40], [80], [0, 40], [0, 80], [40, 80], [0, 40, 80]]
  for a in subsets {
    for b in subsets {
      for c in subsets {
        candidates = [Candidate { samples: a }, Candidate { samples: b }, Candidate { samples: c }]
        expect picks_from(candidates, 3) == plain_picks(candidates, 3)
      }
    }
  }
}

test "a node that falls into a tie loses it to an earlier node" {
  candidates = [
    Candidate { samples: [9] },
    Candidate { samples: [1, 2, 8] },
    Candidate { samples: [1, 2, 3, 4] },
    Candidate { samples: [1, 2, 3, 4, 5], is_eligible: false },
    Candidate { samples: [1, 2] },
  ]

  picks = picks_from(candidates, 9).map(pick => (Int(pick.node), pick.newly_covered))
  expect picks == [(2, 4), (0, 1), (1, 1), (4, 0)]
}

// Each candidate comes with its samples in the quota. There are no links, so the people who are
// certain to hear are the picks' own.
fn picks_until(
  rivals: [(Candidate, List<u8>)],
  limit: Size,
  needed: Int,
  goal: Int = Int.max_value(),
) -> (List<Pick>, Bool) {
  samples_of = rivals.map(rival => set_of(rival.0.samples))
  counted_of = rivals.map(rival => set_of(rival.1))
  quota = Quota { samples_of: counted_of, sample_count: 256, needed }
  sizes = rivals.map(rival => NodeSize(rival.0.size))
  links_into = List.filled(sizes.size, List<Link>())
  sure_links_from = List.filled(sizes.size, List<Node>())
  nobody = Certain.new(links_into, sure_links_from, sizes, [])
  choose_until(
    samples_of,
    256,
    sizes,
    rivals.map(rival => rival.0.is_eligible),
    limit,
    quota,
    nobody,
    goal,
  )
}

test "the picks for a quota are the fewest of the plain version's that fill it" (
  rivals: List<(Candidate, List<u8>)>,
  limit: u8,
  needed: i8,
) {
  var expected = List<Pick>(), counted = Set<u8>()
  for pick in plain_picks(rivals.map(rival => rival.0), limit) {
    if counted.size >= needed or pick.newly_covered == 0 { break }
    counted.extend(rivals[pick.node].1)
    expected.push(pick)
  }

  expect picks_until(rivals, limit, needed) == (expected, counted.size >= needed)
}

test "the picks also stop once enough people are certain, whatever the quota" {
  rivals: List<(Candidate, List<u8>)> = [
    (Candidate { samples: [1, 2], size: 2 }, []),
    (Candidate { samples: [3], size: 1 }, []),
    (Candidate { samples: [1], size: 2 }, [7]),
  ]

  for (goal, count, is_enough) in [(0, 0, true), (2, 1, true), (3, 2, true), (4, 2, false)] {
    (picks, found) = picks_until(rivals, 3, 1, goal)
    expect (picks.size, found) == (count, is_enough)
  }
}

test "a quota counts a sample once, and is never filled by a pick that covers nothing new" {
  rivals: List<(Candidate, List<u8>)> = [
    (Candidate { samples: [1, 2] }, [7]),
    (Candidate { samples: [3] }, [7, 8]),
    (Candidate { samples: [1] }, [9, 10, 11]),
  ]

  first = Pick { node: 0, size: 1, newly_covered: 2 }
  second = Pick { node: 1, size: 1, newly_covered: 1 }
  expect picks_until(rivals, 3, 0) == ([], true)
  expect picks_until(rivals, 3, 1) == ([first], true)
  expect picks_until(rivals, 1, 2) == ([first], false)
  expect picks_until(rivals, 2, 2) == ([first, second], true)
  expect picks_until(rivals, 3, 3) == ([first, second], false)
}
