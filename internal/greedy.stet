// Chooses nodes one at a time, each to cover the most samples that are still uncovered.

import ./cascade { Node }
import ./sample_sets { Covered, SampleSet }

// A node, and how many samples it covers that no earlier pick does.
pub data Pick { node: Node, newly_covered: Int }

// Returns `count` picks, or fewer if the eligible nodes run out. `samples_of[node]` is the samples
// that hold the node. A tie goes to the lowest node.
pub fn choose(
  samples_of: [SampleSet],
  sample_count: Size,
  is_eligible: [Bool],
  count: Size,
) -> List<Pick> {
  require is_eligible.size == samples_of.size

  var covered = Covered.new(sample_count), waiting = Heap<Pick>(), picks = List<Pick>()
  for node, samples in samples_of {
    if is_eligible[node] {
      waiting.push(Pick { node: Node(node), newly_covered: covered.count_new(samples) }, is_better)
    }
  }

  // A count in the heap may be out of date, but it can only be too high. So only the best one needs
  // counting again: if it's still right, it beats all the others.
  while picks.size < count {
    best = waiting.pop(is_better) else break
    newly_covered = covered.count_new(samples_of[best.node])
    if newly_covered < best.newly_covered {
      waiting.push(Pick { node: best.node, newly_covered }, is_better)
    } else {
      covered.add_all(samples_of[best.node])
      picks.push(best)
    }
  }

  picks
}

fn is_better(a: Pick, b: Pick) -> Bool {
  a.newly_covered > b.newly_covered or (a.newly_covered == b.newly_covered and a.node < b.node)
}
