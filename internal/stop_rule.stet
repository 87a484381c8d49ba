// Where a plan for a goal stops. `Progress.is_enough` says whether it has come to the goal, and
// `choose_until_enough` has the two reasons to stop short of it.
//
// It goes by samples of its own. The choosing samples would flatter the picks, and stop too soon.
// The measuring samples would favor lucky totals, whose ranges would then miss too often.

part proofs/stop_rule

import ./cascade { Node }
import ./certain { Certain, people_from }
import ./greedy { Chooser, Pick, is_best, is_covered, is_exhausted, picked }
import ./interval
import ./sample_sets { Covered, SampleSet, block_size }
import ./sampling { SampleCount }

// How near the nodes so far come to a goal, by each of the two ways to show it.
pub type Progress {
  // The goal in people, and those who are certain to hear.
  pub readonly goal: Int,
  pub readonly certain: Certain,
  // How many stopping samples it takes to show the goal, and how many are covered.
  pub readonly hits_needed: Int,
  pub readonly hits: Size,
}

pub fn Progress.new(goal: Int, take certain: Certain, hits_needed: Int) -> Progress {
  Progress { goal, certain, hits_needed, hits: 0 }
}

// The told nodes and the starters are held to this one rule.
pub fn Progress.is_enough(self) -> Bool { @hits >= @hits_needed or @certain.people >= @goal }

// Adds some nodes, which cover this many stopping samples that the earlier ones don't.
pub fn Progress.add(edit self, nodes: [Node], new_hits: Size) {
  proved require every node in nodes { node < @certain.sizes.size }
  proved require @hits + new_hits <= 1 << 56
  claim @hits == old @hits + new_hits and @follows(old self, nodes)

  @hits += new_hits

  // Following the certain links can take far longer than all the sampling, and once the samples are
  // enough it can't change the answer.
  if @hits < @hits_needed { @certain.add_all(nodes) }
}

// Returns the fewest samples for which the low end of the range comes to the goal. It's more than
// there are if none are enough.
pub fn hits_for(goal: Int, people: Int, samples: SampleCount, confidence: F64) -> Int {
  claim 1 <= result <= samples + 1
  claim if goal >= people { result > samples }

  if goal >= people { return samples + 1 }
  interval.hits_to_show(F64(goal) / F64(people), samples, confidence)
}

// The stopping samples that hold each node and no told node. They have no say in the order of the
// picks.
pub data StoppingSets { samples_of: List<SampleSet>, sample_count: SampleCount }

// Adds a new chooser's picks to the progress until it's enough, and returns them. It also stops at
// the limit, or when no node that's left covers a new choosing sample.
pub fn choose_until_enough(
  take chooser: Chooser,
  edit progress: Progress,
  stopping: StoppingSets,
  limit: Int,
) -> List<Pick> {
  proved require chooser.picks.is_empty(), limit >= 0, progress.hits <= stopping.sample_count
  proved require progress.certain.sizes.size == chooser.samples_of.size
  proved require stopping.samples_of.size == chooser.samples_of.size
  proved require every samples in stopping.samples_of {
    samples.ends_by(stopping.sample_count.ceil_div(block_size))
  }

  spec samples_of = (old chooser).samples_of
  spec end = (old chooser).covered.capacity()
  spec sizes = (old chooser).sizes
  spec is_candidate = (old chooser).is_candidate
  claim terminates
  claim every at, pick in result {
    is_best(pick, samples_of, end, sizes, is_candidate, result[..at])
  }

  claim result.size <= min(limit, is_candidate.count(is_set => is_set))
  claim every pick in result { pick.newly_covered > 0 }

  // It stops no later than it has to, and no sooner.
  spec at_first = old progress
  claim every at in 0..result.size { not are_enough(result[..at], at_first, stopping) }
  claim progress.is_enough() == are_enough(result, at_first, stopping)
  claim progress.is_enough()
    or result.size == limit
    or is_exhausted(samples_of, end, is_candidate, result)

  var covered = Covered.new(stopping.sample_count)
  spec stopping_end = stopping.sample_count.round_up(block_size)
  for done in 0..limit {
    // The progress has counted just the picks so far, and `covered` has their stopping samples.
    invariant chooser.picks.size == done and chooser.covered.capacity() == end
    invariant greedy.covers(covered, stopping.samples_of, stopping_end, chooser.picks)
    invariant progress.hits == at_first.hits + stopping.hits(chooser.picks)
    invariant progress.follows(at_first, picked(chooser.picks))
    invariant every at in 0..done { not are_enough(chooser.picks[..at], at_first, stopping) }

    if progress.is_enough() { break }
    spec earlier = chooser.picks
    best = chooser.pick_next(at_least: 1) else break
    proof greedy.counts_agree(covered, best.node, stopping.samples_of, stopping_end, earlier)
    proof hits_add_up(stopping, earlier, best)
    progress.add([best.node], covered.count_new(stopping.samples_of[best.node]))
    covered.add_all(stopping.samples_of[best.node])
  }

  chooser.picks
}

// The claims are written in terms of these definitions, which are never compiled.

// Whether the picks would bring this progress to its goal.
pub spec fn are_enough(picks: [Pick], progress: Progress, stopping: StoppingSets) -> Bool {
  sources = progress.certain.sources + picked(picks)
  progress.hits + stopping.hits(picks) >= progress.hits_needed
    or people_from(sources, progress.certain.links_into, progress.certain.sizes) >= progress.goal
}

// The number of these samples that the picks cover.
pub spec fn StoppingSets.hits(self, picks: [Pick]) -> Int {
  range_list(0, @sample_count.round_up(block_size))
    .count(sample => is_covered(sample, @samples_of, picks))
}

// Whether it has the earlier one's goal and network, and has counted who's certain to hear from
// these nodes too, unless the samples are enough.
pub spec fn Progress.follows(self, earlier: Progress, nodes: [Int]) -> Bool {
  @goal == earlier.goal
    and @hits_needed == earlier.hits_needed
    and identical(@certain.links_into, earlier.certain.links_into)
    and @certain.sizes == earlier.certain.sizes
    and (@hits >= @hits_needed or @certain.sources == earlier.certain.sources + nodes)
}
