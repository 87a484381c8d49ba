// Draws random samples. A sample's target is the node of a random person, and the sample is the
// nodes that would have reached it.

part proofs/sampling

import parallel
import random
import ./audience { Audience, is_in }
import ./cascade { Link, Node, Walker, is_network }
import ./sample_sets { Block, Marks, SampleSet, block_size, file, has_bit, is_in_order, lists }

// Samples are numbered by a u32.
pub const max_samples = 1 << 32
pub type SampleCount = Int where 1 <= it <= max_samples

// The work is split into this many batches, which each set up their own scratch space.
const batch_count = 64

// The stopping samples decide when a plan has come to its goal.
pub type Purpose = choosing | measuring | stopping

// Each sample has a random stream of its own. So samples for different purposes are independent,
// and it doesn't matter which core draws which.
fn stream_index(purpose: Purpose, sample: u32) -> Int {
  match purpose {
    :choosing => 2 * Int(sample)
    :measuring => 2 * Int(sample) + 1
    :stopping => 2 * (max_samples + Int(sample))
  }
}

pub proof fn streams_differ(purpose: Purpose, sample: u32, other_purpose: Purpose, other: u32) {
  require purpose != other_purpose or sample != other

  claim stream_index(purpose, sample) != stream_index(other_purpose, other)
}

// Returns a sample's nodes. The claims say what's drawn by naming this, and the code uses `redraw`,
// which is proved to find the same nodes without setting up new scratch space.
pub fn nodes_in(
  links_into: [List<Link>],
  audience: Audience,
  seed: Int,
  purpose: Purpose,
  sample: u32,
) -> List<Node> {
  proved require has_targets(links_into, audience)
  claim never panics
  claim terminates
  claim result.size > 0
  claim every node in result { node < links_into.size }
  claim before random.stream(used_seed, index) {
    used_seed == seed and index == stream_index(purpose, sample)
  }

  var walker = Walker.new(links_into.size)
  draw(edit walker, links_into, audience, seed, purpose, sample)
  walker.found
}

// Leaves the sample's nodes in `walker.found`, whatever the walker was last used for.
fn redraw(
  edit walker: Walker,
  links_into: [List<Link>],
  audience: Audience,
  seed: Int,
  purpose: Purpose,
  sample: u32,
) {
  proved require has_targets(links_into, audience), walker.node_count() == links_into.size
  claim walker.node_count() == links_into.size
  claim walker.found == nodes_in(links_into, audience, seed, purpose, sample)

  walker.clear()
  draw(edit walker, links_into, audience, seed, purpose, sample)
}

fn draw(
  edit walker: Walker,
  links_into: [List<Link>],
  audience: Audience,
  seed: Int,
  purpose: Purpose,
  sample: u32,
) {
  proved require has_targets(links_into, audience)
  proved require walker.node_count() == links_into.size and walker.found.is_empty()
  claim walker.node_count() == links_into.size

  // A sample is one walk on its own stream, and its target is the node of a person who's drawn from
  // the whole audience.
  claim Walker.walk_back.calls.size == 1
  claim before random.stream(used_seed, index) {
    used_seed == seed and index == stream_index(purpose, sample)
  }

  claim random.stream.calls.size == 1
  claim before random.Rng.below(source, choices) {
    choices == audience.sizes.sum() and last random.stream returned own and identical(source, own)
  }

  claim before Walker.walk_back(_, links, target, _) {
    identical(links, links_into)
      and last random.Rng.below returned person
      and is_in(person, target, audience.sizes)
  }

  // A node with no people is never a target.
  claim before Walker.walk_back(_, _, target, _) {
    target < audience.sizes.size and audience.sizes[target] > 0
  }

  var rng = random.stream(seed, stream_index(purpose, sample))
  target = audience.node_of(rng.below(audience.people))
  walker.walk_back(links_into, target, (_, _, chance) => rng.chance(chance))
}

// Returns where one batch's share of some items starts. The next batch starts where it ends.
fn batch_start(batch: Size, item_count: SampleCount) -> Size {
  require batch <= batch_count

  item_count * batch / batch_count
}

// Draws one purpose's samples, and returns those that hold each eligible node. A sample that holds
// a told node is covered from the start, so it's left out.
pub fn gather(
  links_into: [List<Link>],
  audience: Audience,
  is_eligible: [Bool],
  told: [Node],
  sample_count: SampleCount,
  seed: Int,
  purpose: Purpose,
) -> List<SampleSet> {
  proved require audience.sizes.size == links_into.size and is_network(links_into)
  proved require is_eligible.size == links_into.size, every node in told { node < links_into.size }

  spec drawn = Samples { links_into, audience, seed, purpose, count: sample_count }
  claim result.size == links_into.size
  claim every node, samples in result {
    every sample: Int {
      samples.has(sample) == (is_eligible[node] and drawn.holds_new(sample, node, told))
    }
  }

  claim every samples in result { samples.ends_by(sample_count.ceil_div(block_size)) }

  // With no people there are no targets, so no sample holds any node.
  if audience.people == 0 { return List.filled(links_into.size, SampleSet.new()) }

  is_told = mark(told, links_into.size)
  block_count = sample_count.ceil_div(block_size)
  batches = parallel.filled_by(batch_count, batch => {
    (start, end) = (batch_start(batch, block_count), batch_start(batch + 1, block_count))
    gather_batch(
      links_into, audience, is_eligible, told, is_told, sample_count, start, end, seed, purpose,
    )
  })

  var samples_of = List.filled(links_into.size, SampleSet.new())
  for batch, blocks in take batches {
    invariant is_filed(samples_of, drawn, is_eligible, told, batch_start(batch, block_count))

    file(edit samples_of, blocks)
  }

  samples_of
}

fn mark(nodes: [Node], node_count: Size) -> List<Bool> {
  proved require every node in nodes { node < node_count }
  claim result.size == node_count and are_marks_of(result, nodes)

  var is_marked = List.filled(node_count, false)
  for node in nodes { is_marked[node] = true }
  is_marked
}

// Returns the blocks from `start` up to `end` in order, each with the node that it belongs to.
fn gather_batch(
  links_into: [List<Link>],
  audience: Audience,
  is_eligible: [Bool],
  told: [Node],
  is_told: [Bool],
  sample_count: SampleCount,
  start: Size,
  end: Size,
  seed: Int,
  purpose: Purpose,
) -> List<(Node, Block)> {
  proved require has_targets(links_into, audience),
    start <= end <= sample_count.ceil_div(block_size)
  proved require is_eligible.size == links_into.size
  proved require is_told.size == links_into.size and are_marks_of(is_told, told)

  spec drawn = Samples { links_into, audience, seed, purpose, count: sample_count }
  claim are_blocks_of(result, drawn, is_eligible, told, start, end)

  // These blocks are most of a plan's memory, so none is kept for a node that can't be chosen.
  claim every (node, _) in result { node < is_eligible.size and is_eligible[node] }

  // Choosing and stopping only use the even streams, and measuring only the odd ones.
  claim before random.stream(_, index) { index % 2 == Int(purpose == :measuring) }

  var walker = Walker.new(links_into.size), blocks = List<(Node, Block)>()
  var marks = Marks.new(links_into.size)
  for number in start..end {
    // The blocks so far are right, and the marks only ever hold the current one.
    invariant are_blocks_of(blocks, drawn, is_eligible, told, start, number)

    first = number * block_size
    for bit in 0..min(block_size, sample_count - first) {
      invariant every node, bits in marks.bits {
        every other in 0..block_size {
          has_bit(bits, other)
            == (other < bit and is_eligible[node] and drawn.holds_new(first + other, node, told))
        }
      }

      redraw(edit walker, links_into, audience, seed, purpose, u32(first + bit))
      proof found_is_new(walker.found, drawn, told, is_told, first + bit)
      if not told.is_empty() and walker.found.any(node => is_told[node]) { continue }
      marks.add(walker.found.filter(node => is_eligible[node]), bit)
    }

    proof one_more_block(blocks, marks, drawn, is_eligible, told, start, u32(number))
    marks.move_to(edit blocks, u32(number))
  }

  blocks
}

// Draws one purpose's samples. For each starter, returns how many hold it and no earlier starter.
pub fn measure(
  links_into: [List<Link>],
  audience: Audience,
  starters: [Node],
  sample_count: SampleCount,
  seed: Int,
  purpose: Purpose,
) -> List<Int> {
  proved require has_targets(links_into, audience),
    every node in starters { node < links_into.size }

  spec drawn = Samples { links_into, audience, seed, purpose, count: sample_count }
  claim result.size == starters.size
  claim every place, count in result {
    count == drawn.newly_covered(starters[place], starters[..place])
  }

  // A sample that holds several starters only counts once.
  claim result.sum() == drawn.covered(starters)
  claim every end in 0..=starters.size { result[..end].sum() == drawn.covered(starters[..end]) }

  // Each node's place among the starters. The others share a last place.
  var places = List<Size>.filled(links_into.size, starters.size)
  for place, node in reverse starters {
    invariant every other, found in places {
      found == starters.size or (place <= found < starters.size and starters[found] == other)
    }

    invariant every later in place..starters.size { places[starters[later]] <= later }

    places[node] = place
  }

  batches = parallel.filled_by(batch_count, batch => {
    (start, end) = (batch_start(batch, sample_count), batch_start(batch + 1, sample_count))
    measure_batch(links_into, audience, starters, places, sample_count, start, end, seed, purpose)
  })

  var totals = List.filled(starters.size, 0)
  for batch, counts in batches {
    invariant are_counts_of(totals, drawn, starters, 0, batch_start(batch, sample_count))

    spec start = batch_start(batch, sample_count)
    spec end = batch_start(batch + 1, sample_count)
    prove are_counts_of(counts, drawn, starters, start, end)
    for place, count in counts { totals[place] += count }
  }

  proof counts_add_up(totals, drawn, starters, starters.size)
  prove every end in 0..=starters.size {
    totals[..end].sum() == drawn.covered(starters[..end])
  } by {
    counts_add_up(totals, drawn, starters, end)
  }

  totals
}

// Returns the counts for the samples from `start` up to `end`.
fn measure_batch(
  links_into: [List<Link>],
  audience: Audience,
  starters: [Node],
  places: [Size],
  sample_count: SampleCount,
  start: Size,
  end: Size,
  seed: Int,
  purpose: Purpose,
) -> List<Int> {
  proved require has_targets(links_into, audience), start <= end <= sample_count
  proved require places.size == links_into.size and are_places_of(places, starters)

  spec drawn = Samples { links_into, audience, seed, purpose, count: sample_count }
  claim are_counts_of(result, drawn, starters, start, end)
  claim before random.stream(_, index) { index % 2 == Int(purpose == :measuring) }

  var walker = Walker.new(links_into.size), counts = List.filled(starters.size, 0)
  for sample in start..end {
    invariant are_counts_of(counts, drawn, starters, start, sample)

    redraw(edit walker, links_into, audience, seed, purpose, u32(sample))
    var first = starters.size
    for node in walker.found { first = min(first, places[node]) }
    proof found_is_held(walker.found, drawn, sample)

    prove first == starters.size or any node in walker.found { places[node] == first }
    prove every node in walker.found { first <= places[node] }

    if first < starters.size { counts[first] += 1 }
  }

  counts
}

// The claims are written in terms of these definitions, which are never compiled.

pub spec fn has_targets(links_into: [List<Link>], audience: Audience) -> Bool {
  audience.people > 0 and audience.sizes.size == links_into.size and is_network(links_into)
}

// The samples that are drawn for one purpose. They're numbered from 0.
pub data Samples {
  links_into: [List<Link>],
  audience: Audience,
  seed: Int,
  purpose: Purpose,
  count: Int,
}

pub spec fn Samples.holds(self, sample: Int, node: Int) -> Bool {
  opaque

  has_targets(@links_into, @audience)
    and 0 <= sample < min(@count, max_samples)
    and any found in nodes_in(@links_into, @audience, @seed, @purpose, u32(sample)) {
      found == node
    }
}

// Whether a sample holds any of the nodes.
pub spec fn Samples.is_covered(self, sample: Int, nodes: [Int]) -> Bool {
  any node in nodes { @holds(sample, node) }
}

// Whether a sample holds the node, and none of those that are told.
pub spec fn Samples.holds_new(self, sample: Int, node: Int, told: [Int]) -> Bool {
  opaque

  @holds(sample, node) and not @is_covered(sample, told)
}

// The number of samples that hold the node and none of the earlier ones.
pub spec fn Samples.newly_covered(self, node: Int, earlier: [Int]) -> Int {
  range_list(0, @count).count(sample => @holds(sample, node) and not @is_covered(sample, earlier))
}

// The number of samples that hold any of the nodes.
pub spec fn Samples.covered(self, nodes: [Int]) -> Int {
  range_list(0, @count).count(sample => @is_covered(sample, nodes))
}

// The number of samples that hold any of the nodes, and none of those that are told.
pub spec fn Samples.added(self, nodes: [Int], told: [Int]) -> Int {
  range_list(0, @count)
    .count(sample => @is_covered(sample, nodes) and not @is_covered(sample, told))
}

// Whether each sample that holds the node also holds one that's told.
pub spec fn Samples.adds_nobody(self, node: Int, told: [Int]) -> Bool {
  every sample in 0..@count {
    if @holds(sample, node) { @is_covered(sample, told) }
  }
}
