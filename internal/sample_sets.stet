// Sets of sample numbers.
//
// They're kept in blocks of bits, because in a network where news catches on, many nodes are in
// most samples. Those then cost two bits a sample, and are counted 32 at a time.

part proofs/sample_sets

import ./cascade { Node }

pub const block_size = 32

// Bit i stands for the sample `block_size * number + i`.
pub data Block { number: u32, bits: u32 }

// The samples that hold one node. Blocks that would be empty can be left out.
pub type SampleSet { blocks: List<Block> = [] }
  claim every j in 0..@blocks.size {
    every i in 0..j { @blocks[i].number < @blocks[j].number }
  }

pub fn SampleSet.new() -> SampleSet {
  claim result.ends_by(0)

  SampleSet {}
}

// Adds a block, which has to come after all the others.
pub fn SampleSet.push(edit self, block: Block) {
  require @blocks.is_empty() or @blocks[@blocks.size - 1].number < block.number

  claim @ends_by(block.number + 1)
  claim every sample: Int {
    @has(sample) == ((old self).has(sample) or block.has(sample))
  }

  @blocks.push(block)
}

// Scratch space for one block of samples after another. It has each node's bits in the current
// block, and lists the nodes that have any, so that a block's cost doesn't depend on the others.
pub type Marks { pub readonly bits: List<u32>, pub readonly seen: List<Node> }
  claim every node in @seen { node < @bits.size and @bits[node] != 0 }
  claim every node, bits in @bits {
    if bits != 0 {
      any other in @seen { other == node }
    }
  }
  claim every j in 0..@seen.size {
    every i in 0..j { @seen[i] != @seen[j] }
  }

pub fn Marks.new(node_count: Size) -> Marks {
  Marks { bits: List.filled(node_count, u32(0)), seen: [] }
}

// Sets this bit for each of the nodes.
pub fn Marks.add(edit self, nodes: [Node], bit: Size) {
  require bit < block_size
  proved require every node in nodes { node < @bits.size }
  claim @bits.size == (old @bits).size
  claim every node, bits in @bits {
    every other in 0..block_size {
      has_bit(bits, other)
        == (has_bit((old @bits)[node], other) or (other == bit and any n in nodes { n == node }))
    }
  }

  for at, node in nodes {
    invariant every node2, bits in @bits {
      bits
        == if any n in nodes[..at] { n == node2 } {
          (old @bits)[node2] | (u32(1) << bit)
        } else {
          (old @bits)[node2]
        }
    }

    if @bits[node] == 0 { @seen.push(node) }
    @bits[node] |= u32(1) << bit
  }
}

// Moves each node's bits to the end of `blocks`, as its block of this number.
pub fn Marks.move_to(edit self, edit blocks: List<(Node, Block)>, number: u32) {
  claim @bits.size == (old @bits).size and @seen.is_empty()
  claim blocks
    == old blocks + (old @seen).map(node => (node, Block { number, bits: (old @bits)[node] }))

  for at, node in @seen {
    invariant every later in @seen[at..] { @bits[later] == (old @bits)[later] }

    blocks.push((node, Block { number, bits: replace(edit @bits[node], 0) }))
  }

  @seen.clear()
}

// Adds each block to its node's set.
pub fn file(edit samples_of: [SampleSet], blocks: [(Node, Block)]) {
  proved require is_in_order(blocks)
  proved require every (node, block) in blocks {
    node < samples_of.size and samples_of[node].ends_by(block.number)
  }

  claim every node, samples in samples_of {
    every sample: Int {
      samples.has(sample) == ((old samples_of)[node].has(sample) or lists(blocks, node, sample))
    }
  }

  claim every node, samples in samples_of {
    every end: Int {
      if (old samples_of)[node].ends_by(end) and every (_, block) in blocks { block.number < end } {
        samples.ends_by(end)
      }
    }
  }

  for (node, block) in blocks { samples_of[node].push(block) }
}

// The samples that are covered so far. It has the bits of every block.
pub type Covered { bits: List<u32> }

pub fn Covered.new(sample_count: Size) -> Covered {
  claim result.capacity() == sample_count.round_up(block_size)
  claim every sample in 0..result.capacity() { not result.has(sample) }

  Covered { bits: List.filled(sample_count.ceil_div(block_size), u32(0)) }
}

pub fn Covered.add_all(edit self, samples: SampleSet) {
  proved require samples.ends_by(@capacity() / block_size)
  claim @capacity() == (old self).capacity()
  claim every sample in 0..@capacity() {
    @has(sample) == ((old self).has(sample) or samples.has(sample))
  }

  for at, block in samples.blocks {
    invariant every sample in 0..@capacity() {
      @has(sample) == ((old self).has(sample) or any_has(samples.blocks[..at], sample))
    }

    @bits[block.number] |= block.bits
  }
}

// Counts the samples in the set that aren't covered yet.
pub fn Covered.count_new(self, samples: SampleSet) -> Int {
  proved require samples.ends_by(@capacity() / block_size)
  claim result
    == range_list(0, @capacity()).count(sample => samples.has(sample) and not @has(sample))

  var count = 0
  spec var done = 0
  for at, block in samples.blocks {
    invariant count == new_between(self, samples, 0, block_size * done)

    count += (block.bits & ~@bits[block.number]).count_ones()
    proof gap_adds_nothing(self, samples, done, block.number)
    proof block_adds_its_bits(self, samples, at)
    spec done = block.number + 1
  }

  proof gap_adds_nothing(self, samples, done, @bits.size)
  count
}

// The claims are written in terms of these definitions, which are never compiled.

pub spec fn SampleSet.has(self, sample: Int) -> Bool { any_has(@blocks, sample) }

// Whether all of its blocks come before this one.
pub spec fn SampleSet.ends_by(self, end: Int) -> Bool {
  every block in @blocks { block.number < end }
}

pub spec fn Block.has(self, sample: Int) -> Bool {
  @number == sample / block_size and has_bit(@bits, sample % block_size)
}

// The number of samples that there's room for, which is a whole number of blocks.
pub spec fn Covered.capacity(self) -> Int { block_size * @bits.size }

pub spec fn Covered.has(self, sample: Int) -> Bool {
  0 <= sample < @capacity() and has_bit(@bits[sample / block_size], sample % block_size)
}

spec fn any_has(blocks: [Block], sample: Int) -> Bool {
  any block in blocks { block.has(sample) }
}

pub spec fn has_bit(bits: u32, bit: Int) -> Bool {
  0 <= bit < block_size and ((bits >> bit) & 1) == 1
}

// Whether one of the node's blocks has the sample.
pub spec fn lists(blocks: [(Node, Block)], node: Int, sample: Int) -> Bool {
  any (owner, block) in blocks { owner == node and block.has(sample) }
}

pub spec fn is_in_order(blocks: [(Node, Block)]) -> Bool {
  every j in 0..blocks.size {
    every i in 0..j {
      blocks[i].0 != blocks[j].0 or blocks[i].1.number < blocks[j].1.number
    }
  }
}
