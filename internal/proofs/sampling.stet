// Why working in batches and blocks is the same as working on one sample at a time.

part of sampling

// Whether each candidate has just its samples from the blocks before `end`, and no other has any.
spec fn is_filed(
  samples_of: [SampleSet],
  drawn: Samples,
  is_candidate: [Bool],
  told_nodes: [Int],
  end: Int,
) -> Bool {
  samples_of.size == is_candidate.size and every node, samples in samples_of {
    samples.ends_by(end) and every sample: Int {
      samples.has(sample)
        == (sample < block_size * end
          and is_candidate[node]
          and drawn.holds_new(sample, node, told_nodes))
    }
  }
}

// Whether these are just the candidates' blocks from `start` up to `end`.
spec fn are_blocks_of(
  blocks: [(Node, Block)],
  drawn: Samples,
  is_candidate: [Bool],
  told_nodes: [Int],
  start: Int,
  end: Int,
) -> Bool {
  is_in_order(blocks)
    and (every (node, block) in blocks {
      node < is_candidate.size and is_candidate[node] and start <= block.number < end
    })
    and every node in 0..is_candidate.size {
      every sample: Int {
        lists(blocks, node, sample)
          == (block_size * start <= sample < block_size * end
            and is_candidate[node]
            and drawn.holds_new(sample, node, told_nodes))
      }
    }
}

// Whether just these nodes are marked.
spec fn are_marks_of(is_marked: [Bool], nodes: [Int]) -> Bool {
  (every node in nodes { 0 <= node < is_marked.size })
    and every node, is_set in is_marked { is_set == nodes.has(node) }
}

proof fn found_is_held(found: [Node], drawn: Samples, sample: Int) {
  require drawn.have_targets(), 0 <= sample < min(drawn.count, max_samples)
  require found == drawn.nodes_in(u32(sample))

  claim every node in 0..drawn.links_into.size {
    drawn.holds(sample, node) == any other in found { other == node }
  }
}

proof fn found_is_new(found: [Node], drawn: Samples, told_nodes: [Int], sample: Int) {
  require drawn.have_targets(), 0 <= sample < min(drawn.count, max_samples)
  require found == drawn.nodes_in(u32(sample))

  spec is_dropped = any node in found { told_nodes.has(node) }
  claim every node in 0..drawn.links_into.size {
    drawn.holds_new(sample, node, told_nodes)
      == (not is_dropped and any other in found { other == node })
  }
}

proof fn one_more_block(
  blocks: [(Node, Block)],
  marks: Marks,
  drawn: Samples,
  is_candidate: [Bool],
  told_nodes: [Int],
  start: Int,
  number: u32,
) {
  require 0 <= start <= number,
    are_blocks_of(blocks, drawn, is_candidate, told_nodes, start, number)
  require marks.bits.size == is_candidate.size
  require every node, bits in marks.bits {
    every bit in 0..block_size {
      has_bit(bits, bit)
        == (is_candidate[node] and drawn.holds_new(block_size * number + bit, node, told_nodes))
    }
  }

  spec added = marks.seen.map(node => (node, Block { number, bits: marks.bits[node] }))
  claim are_blocks_of(blocks + added, drawn, is_candidate, told_nodes, start, number + 1)
}

// Whether each node has its first place in the list, or else the place after them all.
spec fn are_places_of(places: [Size], nodes: [Node]) -> Bool {
  (every node, place in places {
    place == nodes.size or (place < nodes.size and nodes[place] == node)
  }) and every place, node in nodes { node < places.size and places[node] <= place }
}

// Whether the node in this place is the first one that the sample holds.
spec fn is_first(drawn: Samples, nodes: [Int], place: Int, sample: Int) -> Bool {
  0 <= place < nodes.size
    and drawn.holds(sample, nodes[place])
    and not drawn.is_covered(sample, nodes[..place])
}

spec fn first_between(drawn: Samples, nodes: [Int], place: Int, start: Int, end: Int) -> Int {
  range_list(start, end).count(sample => is_first(drawn, nodes, place, sample))
}

spec fn are_counts_of(counts: [Int], drawn: Samples, nodes: [Int], start: Int, end: Int) -> Bool {
  counts.size == nodes.size
    and every place, count in counts { count == first_between(drawn, nodes, place, start, end) }
}

proof fn counts_add_up(counts: [Int], drawn: Samples, nodes: [Int], end: Int) {
  require are_counts_of(counts, drawn, nodes, 0, drawn.count), 0 <= end <= nodes.size

  claim counts[..end].sum() == drawn.covered(nodes[..end])

  if end > 0 {
    counts_add_up(counts, drawn, nodes, end - 1)
    prove every sample in 0..drawn.count {
      Int(drawn.is_covered(sample, nodes[..end]))
        == Int(drawn.is_covered(sample, nodes[..end - 1]))
          + Int(is_first(drawn, nodes, end - 1, sample))
    }
  }
}
