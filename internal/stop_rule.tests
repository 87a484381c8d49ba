import ./audience { NodeSize }
import ./cascade { Link }
import ./greedy { Rival, plain_picks }
import ./set_helpers { set_of }

// Each rival comes with its stopping samples. There are no links, so the people who are
// certain to hear are the picks' own.
fn picks_until(
  rivals: [(Rival, List<u8>)],
  limit: Size,
  needed: Int,
  goal: Int = Int.max_value(),
) -> (List<Pick>, Bool) {
  choosing_sets = rivals.map(rival => set_of(rival.0.samples))
  stopping_sets = rivals.map(rival => set_of(rival.1))
  sizes = rivals.map(rival => NodeSize(rival.0.size))
  is_candidate = rivals.map(rival => rival.0.is_candidate)
  links_into = List.filled(sizes.size, List<Link>())
  sure_links_from = List.filled(sizes.size, List<Node>())
  var progress = Progress.new(goal, Certain.new(links_into, sure_links_from, sizes), needed)
  chooser = Chooser.new(choosing_sets, 256, sizes, is_candidate)
  stopping = StoppingSets { samples_of: stopping_sets, sample_count: 256 }
  picks = choose_until_enough(chooser, edit progress, stopping, limit)
  (picks, progress.is_enough())
}

test "the picks are the fewest of the plain version's that cover enough stopping samples" (
  rivals: List<(Rival, List<u8>)>,
  limit: u8,
  needed: i8,
) {
  var expected = List<Pick>(), counted = Set<u8>()
  for pick in plain_picks(rivals.map(rival => rival.0), limit) {
    if counted.size >= needed or pick.newly_covered == 0 { break }
    counted.extend(rivals[pick.node].1)
    expected.push(pick)
  }

  expect picks_until(rivals, limit, needed) == (expected, counted.size >= needed)
}

test "the picks stop once enough people are certain, whatever the stopping samples say" {
  rivals: List<(Rival, List<u8>)> = [
    (Rival { samples: [1, 2], size: 2 }, []),
    (Rival { samples: [3], size: 1 }, []),
    (Rival { samples: [1], size: 2 }, [7]),
  ]

  for (goal, count, is_enough) in [(0, 0, true), (2, 1, true), (3, 2, true), (4, 2, false)] {
    (picks, found) = picks_until(rivals, 3, 1, goal)
    expect (picks.size, found) == (count, is_enough)
  }
}

test "a stopping sample counts once, and never for a pick that covers no new choosing sample" {
  rivals: List<(Rival, List<u8>)> = [
    (Rival { samples: [1, 2] }, [7]),
    (Rival { samples: [3] }, [7, 8]),
    (Rival { samples: [1] }, [9, 10, 11]),
  ]

  first = Pick { node: 0, size: 1, newly_covered: 2 }
  second = Pick { node: 1, size: 1, newly_covered: 1 }
  expect picks_until(rivals, 3, 0) == ([], true)
  expect picks_until(rivals, 3, 1) == ([first], true)
  expect picks_until(rivals, 1, 2) == ([first], false)
  expect picks_until(rivals, 2, 2) == ([first, second], true)
  expect picks_until(rivals, 3, 3) == ([first, second], false)
}

test "a goal takes more than its share of the samples, however large the counts are" {
  // The low ends for 42 and 43 hits in 100 are 0.322 and 0.331.
  expect hits_for(33, 100, 100, 0.95) == 43
  (people, samples) = (1 << 61, 1 << 32)
  expect hits_for(1, people, samples, 0.95) == 1

  // The standard error is 32,768 hits, and the range reaches 1.96 of those to each side.
  expect hits_for(people / 2, people, samples, 0.95) - samples / 2 is 64_223..=64_227
  for goal in [people - 1, people, people + 1] {
    expect hits_for(goal, people, samples, 0.95) == samples + 1
  }
}
