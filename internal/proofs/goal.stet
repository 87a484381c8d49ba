// Why a plan for a goal stops where it should, and is the same as a round.

part of wordofmouth

spec fn is_nothing_left(chosen: [Int], is_candidate: [Bool], drawn: Samples) -> Bool {
  every rival in 0..is_candidate.size {
    if is_candidate[rival] { drawn.newly_covered(rival, chosen) == 0 }
  }
}

// Ties are always settled the same way, so only one starter can be next at each turn.
proof fn turns_agree(
  network: Network,
  a: [Starter],
  b: [Starter],
  told_nodes: [Int],
  eligible: [Text]?,
  options: Options,
  end: Int,
) {
  require are_in_turn(network, a, told_nodes, eligible, options)
  require are_in_turn(network, b, told_nodes, eligible, options)
  require 0 <= end <= a.size == b.size

  claim identical(a[..end], b[..end])

  if end > 0 {
    turns_agree(network, a, b, told_nodes, eligible, options, end - 1)
  }
}

proof fn is_the_round(
  network: Network,
  plan: RoundPlan,
  told: [Text],
  eligible: [Text]?,
  options: Options,
) {
  require are_in_turn(network, plan.starters, network.nodes_named(told), eligible, options)
  require network.is_round_reach(
    plan.reach,
    network.nodes_of(plan.starters),
    network.nodes_named(told),
    options,
  )

  claim if network.choose_round(plan.starters.size, told, eligible, options) returns round {
    identical(plan, round)
  }

  if network.choose_round(plan.starters.size, told, eligible, options) returns round {
    rounds_agree(network, plan, round, told, eligible, options)
  }
}

proof fn rounds_agree(
  network: Network,
  plan: RoundPlan,
  round: RoundPlan,
  told: [Text],
  eligible: [Text]?,
  options: Options,
) {
  spec told_nodes = network.nodes_named(told)

  require plan.starters.size == round.starters.size
  require are_in_turn(network, plan.starters, told_nodes, eligible, options)
  require are_in_turn(network, round.starters, told_nodes, eligible, options)
  require network.is_round_reach(plan.reach, network.nodes_of(plan.starters), told_nodes, options)
  require network.is_round_reach(round.reach, network.nodes_of(round.starters), told_nodes, options)

  claim identical(plan, round)

  turns_agree(
    network, plan.starters, round.starters, told_nodes, eligible, options, plan.starters.size,
  )
}

proof fn hits_agree(picks: [Pick], sets: StoppingSets, told_nodes: [Int], drawn: Samples) {
  require 0 <= drawn.count <= sampling.max_samples, sets.sample_count == drawn.count
  require every pick in picks { is_set_of(pick.node, sets.samples_of, told_nodes, drawn) }

  spec nodes = picked(picks)
  spec end = drawn.count.round_up(block_size)
  claim drawn.covered(told_nodes + nodes) == drawn.covered(told_nodes) + sets.hits(picks)

  parts_add_up(drawn, nodes, told_nodes)
  prove every sample in 0..end {
    greedy.is_covered(sample, sets.samples_of, picks)
      == (drawn.is_covered(sample, nodes) and not drawn.is_covered(sample, told_nodes))
  }

  // The rest of the last block is empty.
  prove every sample in drawn.count..end { not drawn.is_covered(sample, nodes) }
  prove range_list(drawn.count, end)
      .count(sample => drawn.is_covered(sample, nodes) and not drawn.is_covered(sample, told_nodes))
    == 0
}

// The picks are enough after the told nodes just when they all come to the goal.
proof fn enough_is_goal(
  network: Network,
  picks: [Pick],
  with_told: Progress,
  sets: StoppingSets,
  told_nodes: [Int],
  options: Options,
) {
  spec drawn = network.drawn(:stopping, options)
  spec goal = with_told.goal

  require goal > 0, options.are_valid(), network.sizes.sum() > 0, sets.sample_count == drawn.count
  require every pick in picks { is_set_of(pick.node, sets.samples_of, told_nodes, drawn) }
  require identical(with_told.certain.links_into, network.links_into)
  require with_told.certain.sizes == network.sizes, with_told.certain.sources == told_nodes
  require network.sizes.sum() <= 1 << 62, with_told.hits == drawn.covered(told_nodes)
  require with_told.hits_needed
    == hits_for(goal, network.sizes.sum(), drawn.count, options.confidence)

  claim stop_rule.are_enough(picks, with_told, sets)
    == network.comes_to(goal, told_nodes + picked(picks), options)

  hits_agree(picks, sets, told_nodes, drawn)
}

proof fn nothing_is_left(
  picks: [Pick],
  samples_of: [SampleSet],
  is_candidate: [Bool],
  told_nodes: [Int],
  drawn: Samples,
) {
  require is_candidate.size == samples_of.size, 0 <= drawn.count <= sampling.max_samples
  require every node, is_set in is_candidate {
    if is_set { is_set_of(node, samples_of, told_nodes, drawn) }
  }

  require every pick in picks { pick.node < is_candidate.size and is_candidate[pick.node] }

  spec end = drawn.count.round_up(block_size)
  claim if greedy.is_exhausted(samples_of, end, is_candidate, picks) {
    is_nothing_left(told_nodes + picked(picks), is_candidate, drawn)
  }

  prove every node in 0..samples_of.size {
    if is_candidate[node] {
      greedy.gain(node, samples_of, end, picks)
        == drawn.newly_covered(node, told_nodes + picked(picks))
    }
  } by {
    if is_candidate[node] { gains_agree(node, picks, samples_of, told_nodes, drawn) }
  }
}
