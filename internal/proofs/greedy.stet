// Why a count in the heap is never too low.

part of greedy

// Whether `covered` has just the samples that the picks cover.
spec fn covers(covered: Covered, samples_of: [SampleSet], end: Int, picks: [Pick]) -> Bool {
  covered.capacity() == end
    and every sample in 0..end { covered.has(sample) == is_covered(sample, samples_of, picks) }
}

proof fn counts_agree(
  covered: Covered,
  node: Int,
  samples_of: [SampleSet],
  end: Int,
  picks: [Pick],
) {
  require covers(covered, samples_of, end, picks), 0 <= node < samples_of.size

  claim gain(node, samples_of, end, picks)
    == range_list(0, end).count(sample => samples_of[node].has(sample) and not covered.has(sample))
}

proof fn gains_only_fall(samples_of: [SampleSet], end: Int, picks: [Pick], next: Pick) {
  claim every node in 0..samples_of.size {
    gain(node, samples_of, end, picks + [next]) <= gain(node, samples_of, end, picks)
  }
}
