import ./sample_sets { Block, SampleSet, block_size }

// Packs sample numbers, which may be in any order and may repeat.
pub fn set_of(samples: [u8]) -> SampleSet {
  var set = SampleSet.new()
  for number in 0..256 / block_size {
    var bits: u32 = 0
    for bit in 0..block_size {
      if samples.has(u8(number * block_size + bit)) { bits |= u32(1) << bit }
    }

    if bits != 0 { set.push(Block { number: u32(number), bits }) }
  }

  set
}
