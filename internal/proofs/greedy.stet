// Why a count in the heap is never too low.

part of greedy

// Whether `covered` has just the samples that the picks cover.
pub spec fn covers(covered: Covered, samples_of: [SampleSet], end: Int, picks: [Pick]) -> Bool {
  covered.capacity() == end
    and every sample in 0..end { covered.has(sample) == is_covered(sample, samples_of, picks) }
}

// Whether the heap has each node that's left just once, with a count that isn't too low.
spec fn is_queue(
  entries: [Pick],
  samples_of: [SampleSet],
  end: Int,
  sizes: [NodeSize],
  is_candidate: [Bool],
  picks: [Pick],
) -> Bool {
  sizes.size == samples_of.size
    and is_heap(entries, is_better)
    and (every entry in entries {
      entry.node < samples_of.size
        and entry.size == sizes[entry.node]
        and entry.newly_covered >= gain(entry.node, samples_of, end, picks)
    })
    and every node in 0..samples_of.size {
      entries.count(entry => entry.node == node) == Int(is_left(node, is_candidate, picks))
    }
}

pub proof fn counts_agree(
  covered: Covered,
  node: Int,
  samples_of: [SampleSet],
  end: Int,
  picks: [Pick],
) {
  require covers(covered, samples_of, end, picks), 0 <= node < samples_of.size

  claim gain(node, samples_of, end, picks)
    == range_list(0, end).count(sample => samples_of[node].has(sample) and not covered.has(sample))
}

proof fn gains_only_fall(samples_of: [SampleSet], end: Int, picks: [Pick], next: Pick) {
  claim every node in 0..samples_of.size {
    gain(node, samples_of, end, picks + [next]) <= gain(node, samples_of, end, picks)
  }
}

proof fn first_is_best(
  first: Pick,
  entries: [Pick],
  samples_of: [SampleSet],
  end: Int,
  sizes: [NodeSize],
  is_candidate: [Bool],
  picks: [Pick],
) {
  require is_queue(entries, samples_of, end, sizes, is_candidate, picks), entries.has(first)
  require every entry in entries { not is_better(entry, first) }
  require first.newly_covered == gain(first.node, samples_of, end, picks)

  claim is_best(first, samples_of, end, sizes, is_candidate, picks)
}
