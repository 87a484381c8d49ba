// Why working in batches and blocks is the same as working on one sample at a time.

part of sampling

// Whether each node has just its samples from the blocks before `end`.
spec fn is_filed(samples_of: [SampleSet], drawn: Samples, end: Int) -> Bool {
  every node, samples in samples_of {
    samples.ends_by(end) and every sample: Int {
      samples.has(sample) == (sample < block_size * end and drawn.holds(sample, node))
    }
  }
}

// Whether these are just the drawn samples' blocks from `start` up to `end`.
spec fn are_blocks_of(blocks: [(Node, Block)], drawn: Samples, start: Int, end: Int) -> Bool {
  is_in_order(blocks)
    and (every (node, block) in blocks {
      node < drawn.links_into.size and start <= block.number < end
    })
    and every node in 0..drawn.links_into.size {
      every sample: Int {
        lists(blocks, node, sample)
          == (block_size * start <= sample < block_size * end and drawn.holds(sample, node))
      }
    }
}
