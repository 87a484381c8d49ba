import ./audience { NodeSize }
import ./sample_sets { Covered }
import ./set_helpers { set_of }

type Few = u32 where it < 5
type FewSamples = Int where 1 <= it <= 150

const sizes: List<NodeSize> = [3, 0, 1, 4, 2]

// Each pair is a link with an even chance.
fn links_of(pairs: [(Few, Few)]) -> List<List<Link>> {
  var links_into = List.filled(5, List<Link>())
  for (from, to) in pairs { links_into[to].push(Link { from, chance: 0.5 }) }
  links_into
}

// Draws samples one at a time, each with new scratch space.
fn plain_samples(samples: Samples) -> List<List<Node>> {
  List.filled_by(samples.count, sample => samples.nodes_in(u32(sample)))
}

test "a candidate gets just the samples with it and no told node, and others none" (
  pairs: List<(Few, Few)>,
  is_candidate: [Bool; 5],
  some_told: List<Few>,
  count: FewSamples,
  seed: Int,
) {
  links_into = links_of(pairs)
  audience = Audience.of(sizes)
  told_nodes = each(List<Node>(), some_told.map(node => Node(node)))
  purpose = each(Purpose.choosing, Purpose.stopping)
  samples = Samples { links_into, audience, seed, purpose, count }
  var expected = List.filled(5, List<u8>())
  for number, sample in plain_samples(samples) {
    if told_nodes.any(node => sample.has(node)) { continue }
    for node in sample {
      if is_candidate[node] { expected[node].push(u8(number)) }
    }
  }

  expect samples.gather(is_candidate, told_nodes) == expected.map(numbers => set_of(numbers))
}

test "batches of several blocks lose no samples" {
  // With no links, each sample holds one node.
  count = each(2047, 2048, 2049, 10_001)
  (links_into, audience) = (links_of([]), Audience.of(sizes))
  choosing = Samples { links_into, audience, seed: 0, purpose: :choosing, count }
  expect choosing.gather([true; 5], []).sum(set => Covered.new(count).count_new(set)) == count
  expect Samples { ..choosing, purpose: :measuring }.count_hits([0, 1, 2, 3, 4]).sum() == count
}

test "a sample counts once, for its earliest starter" (
  pairs: List<(Few, Few)>,
  starters: List<Few>,
  count: FewSamples,
  seed: Int,
) {
  links_into = links_of(pairs)
  audience = Audience.of(sizes)
  purpose = each(Purpose.measuring, Purpose.stopping)
  samples = Samples { links_into, audience, seed, purpose, count }
  var expected = List.filled(starters.size, 0)
  for sample in plain_samples(samples) {
    if starters.find_where(node => sample.has(node)) is some(place) { expected[place] += 1 }
  }

  expect samples.count_hits(starters.map(node => Node(node))) == expected
}

test "choosing, measuring and stopping share no samples" {
  // With no links, a sample is just its target, and a repeat is unlikely among so many nodes.
  links_into = List.filled(20_000, List<Link>())
  ones = List<NodeSize>.filled(20_000, 1)
  audience = Audience.of(ones)
  samples = Samples { links_into, audience, seed: 0, purpose: :choosing, count: 20 }
  choosing = Set.of(plain_samples(samples))
  measuring = Set.of(plain_samples(Samples { ..samples, purpose: :measuring }))
  stopping = Set.of(plain_samples(Samples { ..samples, purpose: :stopping }))
  expect not choosing.has_any(measuring)
  expect not stopping.has_any(choosing) and not stopping.has_any(measuring)
}
