// Chooses nodes one at a time, each to cover the most samples that are still uncovered.

part proofs/greedy

import ./audience { NodeSize }
import ./cascade { Node }
import ./sample_sets { Covered, SampleSet, block_size }

// A node, its size, and how many samples it covers that no earlier pick does.
pub data Pick { node: Node, size: NodeSize, newly_covered: Int }

// Returns `count` picks, or fewer if the candidates run out. `samples_of[node]` is the samples
// that hold the node. A tie goes to the larger node, and then to the lower one.
pub fn choose(
  samples_of: [SampleSet],
  sample_count: Size,
  sizes: [NodeSize],
  is_candidate: [Bool],
  count: Size,
) -> List<Pick> {
  require is_candidate.size == samples_of.size
  proved require sizes.size == samples_of.size, samples_of.size <= 1 << 32
  proved require every samples in samples_of { samples.ends_by(sample_count.ceil_div(block_size)) }

  spec end = sample_count.round_up(block_size)
  claim terminates
  claim every at, pick in result {
    is_best(pick, samples_of, end, sizes, is_candidate, result[..at])
  }

  claim result.size == min(count, is_candidate.count(is_set => is_set))

  // Nobody who was ruled out is chosen, and nobody is chosen twice.
  claim every pick in result { pick.node < is_candidate.size and is_candidate[pick.node] }
  claim every j in 0..result.size {
    every i in 0..j { result[i].node != result[j].node }
  }

  var chooser = Chooser.new(samples_of, sample_count, sizes, is_candidate)
  for done in 0..count {
    invariant chooser.picks.size == done and chooser.covered.capacity() == end

    if chooser.pick_next(at_least: 0) is none { break }
  }

  chooser.picks
}

// The picks so far, and the candidates that are left.
pub type Chooser {
  pub readonly samples_of: [SampleSet],
  pub readonly sizes: [NodeSize],
  pub readonly is_candidate: [Bool],
  pub readonly covered: Covered,
  pub readonly picks: List<Pick>,
  waiting: Heap<Pick>,
}
  claim @is_candidate.size == @samples_of.size and @sizes.size == @samples_of.size
  claim every samples in @samples_of { samples.ends_by(@covered.capacity() / block_size) }
  claim @picks.size + @waiting.size == @is_candidate.count(is_set => is_set)
  claim covers(@covered, @samples_of, @covered.capacity(), @picks)
  claim is_queue(@waiting.items(), @samples_of, @covered.capacity(), @sizes, @is_candidate, @picks)
  claim every at, pick in @picks {
    is_best(pick, @samples_of, @covered.capacity(), @sizes, @is_candidate, @picks[..at])
  }

pub fn Chooser.new(
  samples_of: [SampleSet],
  sample_count: Size,
  sizes: [NodeSize],
  is_candidate: [Bool],
) -> Chooser {
  proved require is_candidate.size == samples_of.size, samples_of.size <= 1 << 32
  proved require sizes.size == samples_of.size
  proved require every samples in samples_of { samples.ends_by(sample_count.ceil_div(block_size)) }

  spec end = sample_count.round_up(block_size)
  claim identical(result.samples_of, samples_of) and result.is_candidate == is_candidate
  claim result.sizes == sizes and result.covered.capacity() == end and result.picks.is_empty()

  covered = Covered.new(sample_count)
  var waiting = Heap<Pick>()
  for node, samples in samples_of {
    invariant is_heap(waiting.items(), is_better)
    invariant every entry in waiting.items() {
      entry.node < node
        and is_candidate[entry.node]
        and entry.size == sizes[entry.node]
        and entry.newly_covered == gain(entry.node, samples_of, end, [])
    }

    invariant every other in 0..node {
      waiting.items().count(entry => entry.node == other) == Int(is_candidate[other])
    }

    proof counts_agree(covered, node, samples_of, end, [])
    if is_candidate[node] {
      newly_covered = covered.count_new(samples)
      waiting.push(Pick { node: Node(node), size: sizes[node], newly_covered }, is_better)
    }
  }

  Chooser { samples_of, sizes, is_candidate, covered, picks: [], waiting }
}

// Adds the best node that's left to the picks and returns it, if it covers at least this many new
// samples.
pub fn Chooser.pick_next(edit self, at_least: Size) -> Pick? {
  spec end = (old @covered).capacity()
  claim identical(@samples_of, old @samples_of) and @is_candidate == old @is_candidate
  claim @sizes == old @sizes and @covered.capacity() == end
  claim if at_least == 0 { (result is none) == ((old @waiting).size == 0) }
  claim if result is some(pick) { pick.newly_covered >= at_least }
  claim if result is none {
    every node in 0..@samples_of.size {
      if is_left(node, @is_candidate, @picks) { gain(node, @samples_of, end, @picks) < at_least }
    }
  }

  claim @picks == if result is some(pick) { old @picks + [pick] } else { old @picks }

  // A count in the heap may be out of date, but it can only be too high. So only the best one needs
  // counting again: if it's still right, it beats all the others. At worst they're all corrected.
  spec size = @waiting.size
  for corrected in 0..@waiting.size {
    invariant @waiting.size == size
    invariant is_queue(@waiting.items(), @samples_of, end, @sizes, @is_candidate, @picks)
    invariant @waiting.items()
        .count(entry => entry.newly_covered != gain(entry.node, @samples_of, end, @picks))
      <= size - corrected

    first = @waiting.peek() else break
    newly_covered = @covered.count_new(@samples_of[first.node])
    proof counts_agree(@covered, first.node, @samples_of, end, @picks)
    if newly_covered == first.newly_covered { break }
    @waiting.replace_first(Pick { ..first, newly_covered }, is_better)
  }

  spec queue = @waiting.items()
  prove if queue.size > 0 {
    queue[0].newly_covered == gain(queue[0].node, @samples_of, end, @picks)
  }

  if (try @waiting.peek()).newly_covered < at_least { return none }
  best = try @waiting.pop(is_better)
  prove best.newly_covered == gain(best.node, @samples_of, end, @picks)
  proof first_is_best(best, queue, @samples_of, end, @sizes, @is_candidate, @picks)
  proof gains_only_fall(@samples_of, end, @picks, best)
  @covered.add_all(@samples_of[best.node])
  @picks.push(best)
  best
}

fn is_better(a: Pick, b: Pick) -> Bool {
  if a.newly_covered != b.newly_covered { return a.newly_covered > b.newly_covered }
  if a.size != b.size { a.size > b.size } else { a.node < b.node }
}

// The claims are written in terms of these definitions, which are never compiled.

// The picks' nodes, in order.
pub spec fn picked(picks: [Pick]) -> [Int] { picks.map(pick => Int(pick.node)) }

// Whether a pick is the right one to follow the earlier picks.
pub spec fn is_best(
  pick: Pick,
  samples_of: [SampleSet],
  end: Int,
  sizes: [NodeSize],
  is_candidate: [Bool],
  earlier: [Pick],
) -> Bool {
  is_left(pick.node, is_candidate, earlier)
    and pick.newly_covered == gain(pick.node, samples_of, end, earlier)
    and every rival in 0..samples_of.size {
      if is_left(rival, is_candidate, earlier) {
        gain(rival, samples_of, end, earlier) < pick.newly_covered
          or (gain(rival, samples_of, end, earlier) == pick.newly_covered
            and wins_tie(pick.node, rival, sizes))
      }
    }
}

pub spec fn wins_tie(node: Int, rival: Int, sizes: [NodeSize]) -> Bool {
  0 <= node < sizes.size
    and 0 <= rival < sizes.size
    and (sizes[node] > sizes[rival] or (sizes[node] == sizes[rival] and node <= rival))
}

// Whether no candidate covers a new sample.
pub spec fn is_exhausted(
  samples_of: [SampleSet],
  end: Int,
  is_candidate: [Bool],
  picks: [Pick],
) -> Bool {
  every node in 0..samples_of.size {
    if node < is_candidate.size and is_candidate[node] { gain(node, samples_of, end, picks) == 0 }
  }
}

// Whether a node is a candidate and hasn't been picked.
spec fn is_left(node: Int, is_candidate: [Bool], picks: [Pick]) -> Bool {
  0 <= node < is_candidate.size and is_candidate[node] and every pick in picks { pick.node != node }
}

// The number of samples below `end` that hold the node and none of the picks.
pub spec fn gain(node: Int, samples_of: [SampleSet], end: Int, picks: [Pick]) -> Int {
  range_list(0, end)
    .count(sample => holds(sample, node, samples_of) and not is_covered(sample, samples_of, picks))
}

pub spec fn is_covered(sample: Int, samples_of: [SampleSet], picks: [Pick]) -> Bool {
  any pick in picks { holds(sample, pick.node, samples_of) }
}

spec fn holds(sample: Int, node: Int, samples_of: [SampleSet]) -> Bool {
  0 <= node < samples_of.size and samples_of[node].has(sample)
}
