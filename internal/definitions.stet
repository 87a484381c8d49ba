// The claims in wordofmouth.stet are written in terms of these definitions, which are never
// compiled. They're kept apart from the code that they check, so one slip can't change both.

part of wordofmouth

// The network.

spec fn with_name(names: [Text], name: Str) -> [Text] {
  if names.has(name) { names } else { names + [name] }
}

// A node that hasn't been added has no links.
spec fn Network.links_to(self, node: Int) -> [Link] {
  if 0 <= node < @links_into.size { @links_into[node] } else { [] }
}

// Whether the earlier nodes have the sizes that they had, and any new ones have size 1.
spec fn Network.keeps_sizes(self, earlier: Network) -> Bool {
  every node, size in @sizes {
    size == if node < earlier.sizes.size { earlier.sizes[node] } else { 1 }
  }
}

// A node's place in the order that they were added, or -1 if there's no such node.
spec fn Network.node_of(self, name: Str) -> Int {
  if @numbers.get(name) is some(node) { node } else { -1 }
}

spec fn Network.nodes_named(self, names: [Text]) -> [Int] { names.map(name => @node_of(name)) }

spec fn Network.nodes_of(self, starters: [Starter]) -> [Int] {
  starters.map(starter => @node_of(starter.name))
}

// Refusals.

spec fn Options.are_valid(self) -> Bool {
  1 <= @choosing_samples <= 1 << 32
    and 1 <= @measuring_samples <= 1 << 32
    and 0.0 < @confidence < 1.0
}

spec fn Options.has_problem(self, problem: Problem) -> Bool {
  match problem {
    :bad_sample_count(count) =>
      (count == @choosing_samples or count == @measuring_samples) and not 1 <= count <= 1 << 32
    :bad_confidence(level) => identical(level, @confidence) and not 0.0 < level < 1.0
    else => false
  }
}

spec fn Network.has_all(self, names: [Text]) -> Bool {
  every name in names { @names().has(name) }
}

spec fn Network.lacks_name(self, problem: Problem, names: [Text]) -> Bool {
  problem is :unknown_node(name) and names.has(name) and not @names().has(name)
}

// Choosing starters.

// The samples that are drawn for a purpose.
spec fn Network.drawn(self, purpose: Purpose, options: Options) -> Samples {
  Samples {
    links_into: @links_into,
    audience: Audience.of(@sizes),
    seed: options.seed,
    purpose,
    count: match purpose {
      :choosing => options.choosing_samples
      :measuring => options.measuring_samples
      :stopping => min(options.choosing_samples, options.measuring_samples)
    },
  }
}

spec fn is_allowed(name: Str, eligible: [Text]?) -> Bool {
  if eligible is some(names) { names.has(name) } else { true }
}

// Whether a starter is the right one to follow the earlier nodes.
spec fn Network.is_best(
  self,
  starter: Starter,
  earlier: [Int],
  eligible: [Text]?,
  drawn: Samples,
) -> Bool {
  node = @node_of(starter.name)
  node >= 0
    and starter.newly_covered == drawn.newly_covered(node, earlier)
    and every rival in 0..@numbers.size {
      if is_allowed(@numbers.key_at(rival), eligible) and not earlier.has(rival) {
        drawn.newly_covered(rival, earlier) < starter.newly_covered
          or (drawn.newly_covered(rival, earlier) == starter.newly_covered
            and (@sizes[rival] < @sizes[node] or (@sizes[rival] == @sizes[node] and rival >= node)))
      }
    }
}

// Gains and figures.

// The same share of the people as these hits are of the measuring samples.
spec fn Network.scale_up(self, hits: Int, options: Options) -> F64 {
  if @sizes.sum() == 0 { return 0.0 }
  F64(@sizes.sum()) * (F64(hits) / F64(options.measuring_samples))
}

spec fn Network.is_gain(self, gain: F64, node: Int, earlier: [Int], options: Options) -> Bool {
  hits = @drawn(:measuring, options).newly_covered(node, earlier)
  identical(gain, @scale_up(hits, options))
}

spec fn Network.is_reach(self, reach: Reach, starters: [Int], options: Options) -> Bool {
  if starters.is_empty() { return is_zero(reach) }
  @is_reach_of(reach, @drawn(:measuring, options).covered(starters), options)
}

spec fn Network.is_round_reach(
  self,
  reach: RoundReach,
  starters: [Int],
  told_nodes: [Int],
  options: Options,
) -> Bool {
  @is_reach(reach.told, told_nodes, options)
    and @is_reach(reach.total, told_nodes + starters, options)
    and if every node in starters { told_nodes.has(node) } {
      is_zero(reach.added)
    } else {
      @is_reach_of(reach.added, @drawn(:measuring, options).added(starters, told_nodes), options)
    }
}

// Whether these are the estimate and the range for this many of the measuring samples.
spec fn Network.is_reach_of(self, reach: Reach, hits: Int, options: Options) -> Bool {
  if not (options.are_valid() and 0 <= hits <= options.measuring_samples) { return false }
  if @sizes.sum() == 0 { return is_zero(reach) }

  (low, high) = interval.for_chance(hits, options.measuring_samples, options.confidence)
  identical(reach.estimate, @scale_up(hits, options))
    and identical(reach.low, F64(@sizes.sum()) * low)
    and identical(reach.high, F64(@sizes.sum()) * high)
}

spec fn is_zero(reach: Reach) -> Bool {
  identical(reach, Reach { estimate: 0.0, low: 0.0, high: 0.0 })
}

// Goals.

spec fn Network.certain_people(self, nodes: [Int]) -> Int {
  certain.people_from(nodes, @links_into, @sizes)
}

// Whether enough people are certain to hear, or enough of the stopping samples show it.
spec fn Network.comes_to(self, goal: Int, nodes: [Int], options: Options) -> Bool {
  if @certain_people(nodes) >= goal { return true }
  if not (options.are_valid() and 0 < goal <= Int.max_value() and 0 < @sizes.sum() <= 1 << 62) {
    return false
  }

  drawn = @drawn(:stopping, options)
  drawn.covered(nodes) >= hits_for(goal, @sizes.sum(), drawn.count, options.confidence)
}

// Whether no eligible node covers a choosing sample that these nodes don't.
spec fn Network.none_covers_more(self, nodes: [Int], eligible: [Text]?, options: Options) -> Bool {
  every rival in 0..@numbers.size {
    if is_allowed(@numbers.key_at(rival), eligible) {
      @drawn(:choosing, options).newly_covered(rival, nodes) == 0
    }
  }
}
