import ./set_helpers { set_of }

test "counting and covering agree with a plain Set" (sets: List<List<u8>>) {
  var covered = Covered.new(256), model = Set<u8>()
  for samples in sets {
    expect covered.count_new(set_of(samples)) == Set.of(samples).difference(model).size
    covered.add_all(set_of(samples))
    model.extend(samples)
    expect covered.count_new(set_of(samples)) == 0
  }
}

test "samples at the edges of blocks are kept apart, and the last block may be short" {
  var covered = Covered.new(65)
  covered.add_all(set_of([31, 64]))
  expect covered.count_new(set_of([0, 31, 32, 63, 64])) == 3
}
