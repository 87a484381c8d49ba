// Why the best picks among sets of sample numbers are the best among the samples that were drawn,
// and why a round's counts add up.

part of wordofmouth

import ../sample_sets { SampleSet, block_size }

// Whether a request has good options, and is about this network's nodes.
spec fn Network.fits(self, request: Request) -> Bool {
  request.options.are_valid()
    and request.is_candidate.size == @numbers.size
    and every node in request.told_nodes { node < @numbers.size }
}

spec fn Network.is_request_for(self, request: Request, told: [Text], eligible: [Text]?) -> Bool {
  @fits(request)
    and @nodes_named(told) == request.told_nodes.map(node => Int(node))
    and request.is_candidate
      == @names().map(name => is_allowed(name, eligible) and not told.has(name))
}

// Whether the starters are the picks by name, each with its gain.
spec fn Network.are_starters_for(
  self,
  starters: [Starter],
  picks: [Pick],
  request: Request,
) -> Bool {
  starters.size == picks.size
    and @nodes_of(starters) == picked(picks)
    and every at, starter in starters {
      earlier = request.told_nodes + picked(picks)[..at]
      picks[at].node < @numbers.size
        and starter.name == @numbers.key_at(picks[at].node)
        and starter.newly_covered == picks[at].newly_covered
        and @is_gain(starter.gain, picks[at].node, earlier, request.options)
    }
}

// Whether each pick is the right one to follow the told nodes and the picks before it.
spec fn Network.are_best_picks(self, picks: [Pick], request: Request) -> Bool {
  drawn = @drawn(:choosing, request.options)
  every at, pick in picks {
    earlier = request.told_nodes + picked(picks)[..at]
    pick.node < request.is_candidate.size
      and request.is_candidate[pick.node]
      and not picked(picks)[..at].has(pick.node)
      and is_best_pick(pick, earlier, @sizes, request.is_candidate, drawn)
  }
}

spec fn is_best_pick(
  pick: Pick,
  earlier: [Int],
  sizes: [NodeSize],
  is_candidate: [Bool],
  drawn: Samples,
) -> Bool {
  pick.newly_covered == drawn.newly_covered(pick.node, earlier)
    and every rival in 0..is_candidate.size {
      if is_candidate[rival] and not earlier.has(rival) {
        drawn.newly_covered(rival, earlier) < pick.newly_covered
          or (drawn.newly_covered(rival, earlier) == pick.newly_covered
            and greedy.wins_tie(pick.node, rival, sizes))
      }
    }
}

spec fn is_set_of(node: Int, samples_of: [SampleSet], told_nodes: [Int], drawn: Samples) -> Bool {
  0 <= node < samples_of.size and every sample: Int {
    samples_of[node].has(sample) == drawn.holds_new(sample, node, told_nodes)
  }
}

proof fn gains_agree(
  node: Int,
  picks: [Pick],
  samples_of: [SampleSet],
  told_nodes: [Int],
  drawn: Samples,
) {
  require is_set_of(node, samples_of, told_nodes, drawn), 0 <= drawn.count <= sampling.max_samples
  require every pick in picks { is_set_of(pick.node, samples_of, told_nodes, drawn) }

  spec end = drawn.count.round_up(block_size)
  spec earlier = told_nodes + picked(picks)
  claim greedy.gain(node, samples_of, end, picks) == drawn.newly_covered(node, earlier)

  prove every sample in 0..end {
    (drawn.is_covered(sample, told_nodes) or greedy.is_covered(sample, samples_of, picks))
      == drawn.is_covered(sample, earlier)
  }

  prove greedy.gain(node, samples_of, end, picks) == range_list(0, end)
    .count(sample => drawn.holds(sample, node) and not drawn.is_covered(sample, earlier))

  // The rest of the last block is empty.
  prove every sample in drawn.count..end { not drawn.holds(sample, node) }
  prove range_list(drawn.count, end)
      .count(sample => drawn.holds(sample, node) and not drawn.is_covered(sample, earlier))
    == 0
}

proof fn picks_are_best(
  picks: [Pick],
  samples_of: [SampleSet],
  sizes: [NodeSize],
  is_candidate: [Bool],
  told_nodes: [Int],
  drawn: Samples,
) {
  require is_candidate.size == samples_of.size, 0 <= drawn.count <= sampling.max_samples
  require every node, is_set in is_candidate {
    if is_set { is_set_of(node, samples_of, told_nodes, drawn) }
  }

  require every at, pick in picks {
    greedy.is_best(
      pick,
      samples_of,
      drawn.count.round_up(block_size),
      sizes,
      is_candidate,
      picks[..at],
    )
  }

  claim every at, pick in picks {
    is_best_pick(pick, told_nodes + picked(picks)[..at], sizes, is_candidate, drawn)
  } by {
    prove every node in 0..samples_of.size {
      if is_candidate[node] {
        greedy.gain(node, samples_of, drawn.count.round_up(block_size), picks[..at])
          == drawn.newly_covered(node, told_nodes + picked(picks[..at]))
      }
    } by {
      if is_candidate[node] {
        gains_agree(node, picks[..at], samples_of, told_nodes, drawn)
      }
    }
  }
}

// Whether each starter is the right one to follow the told nodes and the starters before it.
spec fn are_in_turn(
  network: Network,
  starters: [Starter],
  told_nodes: [Int],
  eligible: [Text]?,
  options: Options,
) -> Bool {
  every at, starter in starters {
    is_next(network, starter, told_nodes + network.nodes_of(starters)[..at], eligible, options)
  }
}

spec fn is_next(
  network: Network,
  starter: Starter,
  earlier: [Int],
  eligible: [Text]?,
  options: Options,
) -> Bool {
  node = network.node_of(starter.name)
  is_allowed(starter.name, eligible)
    and not earlier.has(node)
    and network.is_best(starter, earlier, eligible, network.drawn(:choosing, options))
    and network.is_gain(starter.gain, node, earlier, options)
}

proof fn picks_are_in_turn(
  network: Network,
  starters: [Starter],
  picks: [Pick],
  request: Request,
  told: [Text],
  eligible: [Text]?,
) {
  require network.is_request_for(request, told, eligible), network.are_best_picks(picks, request)
  require network.are_starters_for(starters, picks, request)

  spec told_nodes = network.nodes_named(told)
  claim are_in_turn(network, starters, told_nodes, eligible, request.options)

  prove every node, is_set in request.is_candidate {
    is_set == (is_allowed(network.numbers.key_at(node), eligible) and not told_nodes.has(node))
  }
}

proof fn parts_add_up(drawn: Samples, starters: [Int], told_nodes: [Int]) {
  require drawn.count >= 0

  claim drawn.covered(told_nodes + starters)
    == drawn.covered(told_nodes) + drawn.added(starters, told_nodes)
  claim drawn.covered(told_nodes) >= 0 and drawn.added(starters, told_nodes) >= 0
  claim drawn.covered(told_nodes + starters) <= drawn.count
  claim if told_nodes.is_empty() { drawn.covered(told_nodes) == 0 }
  claim if every node in starters { told_nodes.has(node) } {
    drawn.added(starters, told_nodes) == 0
  }

  // A covered sample counts for the told nodes or for the starters, and never for both.
  prove every sample in 0..drawn.count {
    Int(drawn.is_covered(sample, told_nodes + starters))
      == Int(drawn.is_covered(sample, told_nodes))
        + Int(drawn.is_covered(sample, starters) and not drawn.is_covered(sample, told_nodes))
  }
}

proof fn no_credit(
  network: Network,
  gain: F64,
  node: Int,
  told_nodes: [Int],
  earlier: [Int],
  options: Options,
) {
  require options.are_valid() and network.is_gain(gain, node, told_nodes + earlier, options)

  spec drawn = network.drawn(:measuring, options)
  claim if drawn.adds_nobody(node, told_nodes) { gain == 0.0 } by {
    prove every sample in 0..drawn.count {
      not (drawn.holds(sample, node) and not drawn.is_covered(sample, told_nodes + earlier))
    }

    prove drawn.newly_covered(node, told_nodes + earlier) == 0
    prove 0 <= network.sizes.sum() <= 1 << 62
    prove F64(0) / F64(options.measuring_samples) == 0.0
  }
}
