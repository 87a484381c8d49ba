// Sets of sample numbers.
//
// They're kept in blocks of bits, because in a network where news catches on, many nodes are in
// most samples. Those then cost two bits a sample, and are counted 32 at a time.

part proofs/sample_sets

pub const block_size = 32

// Bit i stands for the sample `block_size * number + i`.
pub data Block { number: u32, bits: u32 }

// The samples that hold one node. Blocks that would be empty can be left out.
pub type SampleSet { blocks: List<Block> = [] }
  claim every j in 0..@blocks.size {
    every i in 0..j { @blocks[i].number < @blocks[j].number }
  }

pub fn SampleSet.new() -> SampleSet { SampleSet {} }

// Adds a block, which has to come after all the others.
pub fn SampleSet.push(edit self, block: Block) {
  require @blocks.is_empty() or @blocks[@blocks.size - 1].number < block.number

  @blocks.push(block)
}

// The samples that are covered so far. It has the bits of every block.
pub type Covered { bits: List<u32> }

pub fn Covered.new(sample_count: Size) -> Covered {
  claim result.capacity() == sample_count.round_up(block_size)
  claim every sample in 0..result.capacity() { not result.has(sample) }

  Covered { bits: List.filled(sample_count.ceil_div(block_size), u32(0)) }
}

pub fn Covered.add_all(edit self, samples: SampleSet) {
  claim @capacity() == (old self).capacity()
  claim every sample in 0..@capacity() {
    @has(sample) == ((old self).has(sample) or samples.has(sample))
  }

  for at, block in samples.blocks {
    invariant every sample in 0..@capacity() {
      @has(sample) == ((old self).has(sample) or any_has(samples.blocks[..at], sample))
    }

    @bits[block.number] |= block.bits
  }
}

// Counts the samples in the set that aren't covered yet.
pub fn Covered.count_new(self, samples: SampleSet) -> Int {
  claim result
    == range_list(0, @capacity()).count(sample => samples.has(sample) and not @has(sample))

  var count = 0
  spec var done = 0
  for at, block in samples.blocks {
    invariant count == new_between(self, samples, 0, block_size * done)

    count += (block.bits & ~@bits[block.number]).count_ones()
    proof gap_adds_nothing(self, samples, done, block.number)
    proof block_adds_its_bits(self, samples, at)
    spec done = block.number + 1
  }

  proof gap_adds_nothing(self, samples, done, @bits.size)
  count
}

// The claims are written in terms of these definitions, which are never compiled.

pub spec fn SampleSet.has(self, sample: Int) -> Bool { any_has(@blocks, sample) }

// The number of samples that there's room for, which is a whole number of blocks.
pub spec fn Covered.capacity(self) -> Int { block_size * @bits.size }

pub spec fn Covered.has(self, sample: Int) -> Bool {
  0 <= sample < @capacity() and has_bit(@bits[sample / block_size], sample % block_size)
}

spec fn any_has(blocks: [Block], sample: Int) -> Bool {
  any block in blocks {
    block.number == sample / block_size and has_bit(block.bits, sample % block_size)
  }
}

spec fn has_bit(bits: u32, bit: Int) -> Bool { 0 <= bit < block_size and ((bits >> bit) & 1) == 1 }
