// Draws random samples. A sample's target is the node of a random person, and the sample is the
// nodes that would have reached it.

part proofs/sampling

import parallel
import random
import ./audience { Audience, is_in }
import ./cascade { Link, Node, Walker, is_network }
import ./sample_sets { Block, Marks, SampleSet, block_size, file, has_bit, is_in_order, lists }

// Samples are numbered by a u32.
pub const max_samples = 1 << 32
pub type SampleCount = Int where 1 <= it <= max_samples

// The work is split into this many batches, which each set up their own scratch space.
const batch_count = 64

// The stopping samples decide when a plan has come to its goal.
pub type Purpose = choosing | measuring | stopping

// The samples for one purpose, which are numbered from 0. This only says how they're drawn, so each
// call that looks at them draws them again, and gets the same ones.
pub data Samples {
  links_into: [List<Link>],
  audience: read Audience,
  seed: Int,
  purpose: Purpose,
  count: Int,
}

// Each sample has a random stream of its own. So samples for different purposes are independent,
// and it doesn't matter which core draws which.
//
// Choosing and measuring came first, and took turns at the streams below 2^33. The stopping samples
// came later, so theirs start there. Renumbering any of them would change every answer that a seed
// gives, which callers rely on to stay the same.
fn stream_index(purpose: Purpose, sample: u32) -> Int {
  match purpose {
    :choosing => 2 * Int(sample)
    :measuring => 2 * Int(sample) + 1
    :stopping => 2 * (max_samples + Int(sample))
  }
}

pub proof fn streams_differ(purpose: Purpose, sample: u32, other_purpose: Purpose, other: u32) {
  require purpose != other_purpose or sample != other

  claim stream_index(purpose, sample) != stream_index(other_purpose, other)
}

// Returns a sample's nodes. The claims say what's drawn by naming this, and the code uses `redraw`,
// which is proved to find the same nodes without setting up new scratch space.
pub fn Samples.nodes_in(self, sample: u32) -> List<Node> {
  proved require @have_targets()
  claim never panics
  claim terminates
  claim result.size > 0
  claim every node in result { node < @links_into.size }
  claim before random.stream(seed, index) {
    seed == @seed and index == stream_index(@purpose, sample)
  }

  var walker = Walker.new(@links_into.size)
  @draw(edit walker, sample)
  walker.found
}

// Leaves the sample's nodes in `walker.found`, whatever the walker was last used for.
fn Samples.redraw(self, edit walker: Walker, sample: u32) {
  proved require @have_targets(), walker.node_count() == @links_into.size
  claim walker.node_count() == @links_into.size
  claim walker.found == @nodes_in(sample)

  walker.clear()
  @draw(edit walker, sample)
}

fn Samples.draw(self, edit walker: Walker, sample: u32) {
  proved require @have_targets()
  proved require walker.node_count() == @links_into.size and walker.found.is_empty()
  claim walker.node_count() == @links_into.size

  // A sample is one walk on its own stream, and its target is the node of a person who's drawn from
  // the whole audience.
  claim Walker.walk_back.calls.size == 1
  claim before random.stream(seed, index) {
    seed == @seed and index == stream_index(@purpose, sample)
  }

  claim random.stream.calls.size == 1
  claim before random.Rng.below(source, choices) {
    choices == @audience.sizes.sum() and last random.stream returned own and identical(source, own)
  }

  claim before Walker.walk_back(_, links, target, _) {
    identical(links, @links_into)
      and last random.Rng.below returned person
      and is_in(person, target, @audience.sizes)
  }

  // A node with no people is never a target.
  claim before Walker.walk_back(_, _, target, _) {
    target < @audience.sizes.size and @audience.sizes[target] > 0
  }

  var rng = random.stream(@seed, stream_index(@purpose, sample))
  target = @audience.node_of(rng.below(@audience.people))
  walker.walk_back(@links_into, target, (_, _, chance) => rng.chance(chance))
}

// Returns where one batch's share of some items starts. The next batch starts where it ends.
fn batch_start(batch: Size, item_count: SampleCount) -> Size {
  require batch <= batch_count

  item_count * batch / batch_count
}

// Draws the samples, and returns those that hold each candidate. A sample that holds a told node is
// covered from the start, so it's left out.
pub fn Samples.gather(self, is_candidate: [Bool], told_nodes: [Node]) -> List<SampleSet> {
  proved require @audience.sizes.size == @links_into.size and is_network(@links_into)
  proved require 1 <= @count <= max_samples, is_candidate.size == @links_into.size
  proved require every node in told_nodes { node < @links_into.size }
  claim result.size == @links_into.size
  claim every node, samples in result {
    every sample: Int {
      samples.has(sample) == (is_candidate[node] and @holds_new(sample, node, told_nodes))
    }
  }

  claim every samples in result { samples.ends_by(@count.ceil_div(block_size)) }

  // With no people there are no targets, so no sample holds any node.
  if @audience.people == 0 { return List.filled(@links_into.size, SampleSet.new()) }

  told_set = NodeSet.of(told_nodes, @links_into.size)
  block_count = @count.ceil_div(block_size)
  batches = parallel.filled_by(batch_count, batch => {
    (start, end) = (batch_start(batch, block_count), batch_start(batch + 1, block_count))
    @gather_batch(is_candidate, told_set, start, end)
  })

  var samples_of = List.filled(@links_into.size, SampleSet.new())
  for batch, blocks in take batches {
    invariant is_filed(samples_of, self, is_candidate, told_nodes, batch_start(batch, block_count))

    file(edit samples_of, blocks)
  }

  samples_of
}

// Returns the blocks from `start` up to `end` in order, each with the node that it belongs to.
fn Samples.gather_batch(
  self,
  is_candidate: [Bool],
  told_set: NodeSet,
  start: Size,
  end: Size,
) -> List<(Node, Block)> {
  proved require @have_targets(), 1 <= @count <= max_samples
  proved require start <= end <= @count.ceil_div(block_size)
  proved require is_candidate.size == @links_into.size, told_set.is_member.size == @links_into.size
  claim are_blocks_of(result, self, is_candidate, told_set.nodes, start, end)

  // These blocks are most of a plan's memory, so none is kept for a node that can't be chosen.
  claim every (node, _) in result { node < is_candidate.size and is_candidate[node] }

  // Choosing and stopping only use the even streams, and measuring only the odd ones.
  claim before random.stream(_, index) { index % 2 == Int(@purpose == :measuring) }

  var walker = Walker.new(@links_into.size), blocks = List<(Node, Block)>()
  var marks = Marks.new(@links_into.size)
  for number in start..end {
    // The blocks so far are right, and the marks only ever hold the current one.
    invariant are_blocks_of(blocks, self, is_candidate, told_set.nodes, start, number)

    first = number * block_size
    for bit in 0..min(block_size, @count - first) {
      invariant every node, bits in marks.bits {
        every other in 0..block_size {
          has_bit(bits, other)
            == (other < bit
              and is_candidate[node]
              and @holds_new(first + other, node, told_set.nodes))
        }
      }

      @redraw(edit walker, u32(first + bit))
      proof found_is_new(walker.found, self, told_set.nodes, first + bit)
      if told_set.has_any(walker.found) { continue }
      marks.add(walker.found.filter(node => is_candidate[node]), bit)
    }

    proof one_more_block(blocks, marks, self, is_candidate, told_set.nodes, start, u32(number))
    marks.move_to(edit blocks, u32(number))
  }

  blocks
}

// Some of a network's nodes, with a flag for each node so that a sample is quick to test.
type NodeSet { nodes: [Node], is_member: List<Bool> }
  claim are_marks_of(@is_member, @nodes)

fn NodeSet.of(nodes: [Node], node_count: Size) -> NodeSet {
  proved require every node in nodes { node < node_count }
  claim result.nodes == nodes and result.is_member.size == node_count

  var is_member = List.filled(node_count, false)
  for node in nodes { is_member[node] = true }
  NodeSet { nodes, is_member }
}

fn NodeSet.has_any(self, others: [Node]) -> Bool {
  proved require every node in others { node < @is_member.size }
  claim result == any node in others { @nodes.has(node) }

  not @nodes.is_empty() and others.any(node => @is_member[node])
}

// Returns how many of the samples hold any of the nodes.
pub fn Samples.count_covered(self, nodes: [Node]) -> Int {
  proved require @have_targets(), 1 <= @count <= max_samples
  proved require every node in nodes { node < @links_into.size }
  claim result == @covered(nodes) and 0 <= result <= @count

  if nodes.is_empty() { return 0 }
  @count_hits(nodes).sum()
}

// Draws the samples. For each of the nodes, returns how many hold it and no earlier one.
pub fn Samples.count_hits(self, nodes: [Node]) -> List<Int> {
  proved require @have_targets(), 1 <= @count <= max_samples
  proved require every node in nodes { node < @links_into.size }
  claim result.size == nodes.size
  claim every place, count in result { count == @newly_covered(nodes[place], nodes[..place]) }

  // A sample that holds several of the nodes only counts once.
  claim result.sum() == @covered(nodes)
  claim every end in 0..=nodes.size { result[..end].sum() == @covered(nodes[..end]) }

  // Each node's first place in the list. Those that aren't in it share a last place.
  var places = List<Size>.filled(@links_into.size, nodes.size)
  for place, node in reverse nodes {
    invariant every other, found in places {
      found == nodes.size or (place <= found < nodes.size and nodes[found] == other)
    }

    invariant every later in place..nodes.size { places[nodes[later]] <= later }

    places[node] = place
  }

  batches = parallel.filled_by(batch_count, batch => {
    @count_batch(nodes, places, batch_start(batch, @count), batch_start(batch + 1, @count))
  })

  var totals = List.filled(nodes.size, 0)
  for batch, counts in batches {
    invariant are_counts_of(totals, self, nodes, 0, batch_start(batch, @count))

    spec start = batch_start(batch, @count)
    spec end = batch_start(batch + 1, @count)
    prove are_counts_of(counts, self, nodes, start, end)
    for place, count in counts { totals[place] += count }
  }

  proof counts_add_up(totals, self, nodes, nodes.size)
  totals
}

// Returns the counts for the samples from `start` up to `end`.
fn Samples.count_batch(self, nodes: [Node], places: [Size], start: Size, end: Size) -> List<Int> {
  proved require @have_targets(), start <= end <= @count <= max_samples
  proved require places.size == @links_into.size and are_places_of(places, nodes)
  claim are_counts_of(result, self, nodes, start, end)
  claim before random.stream(_, index) { index % 2 == Int(@purpose == :measuring) }

  var walker = Walker.new(@links_into.size), counts = List.filled(nodes.size, 0)
  for sample in start..end {
    invariant are_counts_of(counts, self, nodes, start, sample)

    @redraw(edit walker, u32(sample))
    var first = nodes.size
    for node in walker.found { first = min(first, places[node]) }
    proof found_is_held(walker.found, self, sample)

    prove first == nodes.size or any node in walker.found { places[node] == first }
    prove every node in walker.found { first <= places[node] }

    if first < nodes.size { counts[first] += 1 }
  }

  counts
}

// The claims are written in terms of these definitions, which are never compiled.

pub spec fn Samples.have_targets(self) -> Bool {
  @audience.people > 0 and @audience.sizes.size == @links_into.size and is_network(@links_into)
}

pub spec fn Samples.holds(self, sample: Int, node: Int) -> Bool {
  opaque

  @have_targets()
    and 0 <= sample < min(@count, max_samples)
    and any found in @nodes_in(u32(sample)) { found == node }
}

// Whether a sample holds any of the nodes.
pub spec fn Samples.is_covered(self, sample: Int, nodes: [Int]) -> Bool {
  any node in nodes { @holds(sample, node) }
}

// Whether a sample holds the node, and none of those that are told.
pub spec fn Samples.holds_new(self, sample: Int, node: Int, told_nodes: [Int]) -> Bool {
  opaque

  @holds(sample, node) and not @is_covered(sample, told_nodes)
}

// The number of samples that hold the node and none of the earlier ones.
pub spec fn Samples.newly_covered(self, node: Int, earlier: [Int]) -> Int {
  range_list(0, @count).count(sample => @holds(sample, node) and not @is_covered(sample, earlier))
}

// The number of samples that hold any of the nodes.
pub spec fn Samples.covered(self, nodes: [Int]) -> Int {
  range_list(0, @count).count(sample => @is_covered(sample, nodes))
}

// The number of samples that hold any of the nodes, and none of those that are told.
pub spec fn Samples.added(self, nodes: [Int], told_nodes: [Int]) -> Int {
  range_list(0, @count)
    .count(sample => @is_covered(sample, nodes) and not @is_covered(sample, told_nodes))
}

// Whether each sample that holds the node also holds one that's told.
pub spec fn Samples.adds_nobody(self, node: Int, told_nodes: [Int]) -> Bool {
  every sample in 0..@count {
    if @holds(sample, node) { @is_covered(sample, told_nodes) }
  }
}
