// Sets of sample numbers.
//
// They're kept in blocks of bits, because in a network where news catches on, many nodes are in
// most samples. Those then cost two bits a sample, and are counted 32 at a time.

pub const block_size = 32

// Bit i stands for the sample `block_size * number + i`.
pub data Block { number: u32, bits: u32 }

// The samples that hold one node. Blocks that would be empty can be left out.
pub type SampleSet { blocks: List<Block> = [] }

pub fn SampleSet.new() -> SampleSet { SampleSet {} }

// Adds a block, which has to come after all the others.
pub fn SampleSet.push(edit self, block: Block) {
  require @blocks.is_empty() or @blocks[@blocks.size - 1].number < block.number

  @blocks.push(block)
}

// The samples that are covered so far. It has the bits of every block.
pub type Covered { bits: List<u32> }

pub fn Covered.new(sample_count: Size) -> Covered {
  Covered { bits: List.filled(sample_count.ceil_div(block_size), u32(0)) }
}

pub fn Covered.add_all(edit self, samples: SampleSet) {
  for block in samples.blocks { @bits[block.number] |= block.bits }
}

// Counts the samples in the set that aren't covered yet.
pub fn Covered.count_new(self, samples: SampleSet) -> Int {
  var count = 0
  for block in samples.blocks { count += (block.bits & ~@bits[block.number]).count_ones() }
  count
}
