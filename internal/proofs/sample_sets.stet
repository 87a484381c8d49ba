// Why working on a block's bits at once is the same as working on one sample at a time.

part of sample_sets

spec fn new_between(covered: Covered, samples: SampleSet, start: Int, end: Int) -> Int {
  range_list(start, end).count(sample => samples.has(sample) and not covered.has(sample))
}

spec fn ones_below(bits: u32, end: Int) -> Int {
  if end <= 0 { 0 } else { ones_below(bits, end - 1) + Int(has_bit(bits, end - 1)) }
}

proof fn ones_are_counted(bits: u32) { claim bits.count_ones() == ones_below(bits, 32) }

proof fn gap_adds_nothing(covered: Covered, samples: SampleSet, from: Int, to: Int) {
  require 0 <= from <= to
  require every block in samples.blocks { not from <= block.number < to }

  claim new_between(covered, samples, 0, block_size * to)
    == new_between(covered, samples, 0, block_size * from)
}

proof fn bits_add_up(covered: Covered, samples: SampleSet, start: Int, bits: u32, end: Int) {
  require 0 <= start, 0 <= end <= block_size
  require every bit in 0..block_size {
    has_bit(bits, bit) == (samples.has(start + bit) and not covered.has(start + bit))
  }

  claim new_between(covered, samples, 0, start + end)
    == new_between(covered, samples, 0, start) + ones_below(bits, end)

  if end > 0 { bits_add_up(covered, samples, start, bits, end - 1) }
}

proof fn block_adds_its_bits(covered: Covered, samples: SampleSet, at: Int) {
  require 0 <= at < samples.blocks.size, samples.blocks[at].number < covered.bits.size

  spec block = samples.blocks[at]
  spec start = block_size * block.number
  spec fresh = block.bits & ~covered.bits[block.number]
  claim new_between(covered, samples, 0, start + block_size)
    == new_between(covered, samples, 0, start) + fresh.count_ones()

  bits_add_up(covered, samples, start, fresh, block_size)
  ones_are_counted(fresh)
}
