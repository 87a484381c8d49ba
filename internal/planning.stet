// The steps of a plan: check the request, pick nodes on the choosing samples, and measure them on
// fresh ones.

part of wordofmouth

import ./greedy { Chooser, Pick, picked }
import ./interval
import ./sampling { Purpose, SampleCount, Samples }
import ./stop_rule { Progress, StoppingSets, choose_until_enough, hits_for }

// A request to choose starters, once it has been checked. Throughout the package, `told` is names
// and `told_nodes` is their numbers, and a candidate is a node that's eligible and not told.
data Request { told_nodes: List<Node>, is_candidate: List<Bool>, options: Options }

fn Network.check_request(self, told: [Text], eligible: [Text]?, options: Options) -> Request {
  spec listed = eligible else []
  claim succeeds == (options.are_valid() and @has_all(told) and @has_all(listed))
  claim if fails problem {
    options.has_problem(problem) or @lacks_name(problem, told) or @lacks_name(problem, listed)
  }

  claim if succeeds {
    @is_request_for(result, told, eligible) and identical(result.options, options)
  }

  options.check()
  told_nodes = @find_all(told)
  var is_candidate = List.filled(@numbers.size, eligible is none)
  set_flags(edit is_candidate, @find_all(eligible else []), true)
  prove every node, is_set in is_candidate { is_set == is_allowed(@numbers.key_at(node), eligible) }

  set_flags(edit is_candidate, told_nodes, false)
  prove every node in 0..@numbers.size {
    (any other in told_nodes { other == node }) == told.has(@numbers.key_at(node))
  }

  prove every node, is_set in is_candidate {
    is_set == (is_allowed(@numbers.key_at(node), eligible) and not told.has(@numbers.key_at(node)))
  }

  Request { told_nodes, is_candidate, options }
}

fn set_flags(edit flags: [Bool], nodes: [Node], value: Bool) {
  proved require every node in nodes { node < flags.size }
  claim every node, flag in flags {
    flag == if any other in nodes { other == node } { value } else { (old flags)[node] }
  }

  for node in nodes { flags[node] = value }
}

fn Options.check(self) {
  claim succeeds == @are_valid()
  claim if fails problem { @has_problem(problem) }

  for count in [@choosing_samples, @measuring_samples] {
    if SampleCount.of(count) is none { fail Problem.bad_sample_count(count) }
  }

  if not 0.0 < @confidence < 1.0 { fail Problem.bad_confidence(@confidence) }
}

// Returns the picks for a round.
fn Network.pick(self, count: Int, request: Request) -> List<Pick> {
  proved require @fits(request)
  claim if succeeds { @are_best_picks(result, request) }

  Request { told_nodes, is_candidate, options } = request
  candidate_count = is_candidate.count(is_set => is_set)
  if count < 0 { fail Problem.bad_starter_count(count) }
  if count > candidate_count { fail Problem.too_few_eligible(candidate_count) }

  if count == 0 { return [] }
  audience = Audience.of(@sizes)
  choosing = @samples_for(:choosing, audience, options)
  samples_of = choosing.gather(is_candidate, told_nodes)
  picks = greedy.choose(samples_of, choosing.count, @sizes, is_candidate, count)
  proof picks_are_best(picks, samples_of, @sizes, is_candidate, told_nodes, choosing)
  picks
}

// Returns the picks, and whether they and the told nodes come to the goal. This draws the samples,
// and stop_rule.stet decides.
fn Network.pick_for_goal(self, goal: Int, limit: Int, request: Request) -> (List<Pick>, Bool) {
  proved require @fits(request), goal >= 0, limit >= 0
  claim result.0.size <= min(limit, request.is_candidate.count(is_set => is_set))
  claim every pick in result.0 { pick.newly_covered > 0 }
  claim @are_best_picks(result.0, request)
  claim every at in 0..result.0.size {
    not @comes_to(goal, request.told_nodes + picked(result.0)[..at], request.options)
  }

  claim result.1 == @comes_to(goal, request.told_nodes + picked(result.0), request.options)
  claim result.1
    or result.0.size == limit
    or is_nothing_left(
      request.told_nodes + picked(result.0),
      request.is_candidate,
      @drawn(:choosing, request.options),
    )

  Request { told_nodes, is_candidate, options } = request

  // These answers are exact, and need no samples.
  if goal == 0 { return ([], true) }
  audience = Audience.of(@sizes)
  if audience.people == 0 { return ([], false) }

  stopping = @samples_for(:stopping, audience, options)
  hits_needed = hits_for(goal, audience.people, stopping.count, options.confidence)
  var progress = Progress.new(goal, Certain.new(@links_into, @sure_links_from, @sizes), hits_needed)
  progress.add(told_nodes, stopping.count_covered(told_nodes))
  prove progress.is_enough() == @comes_to(goal, told_nodes, options)

  // Gathering the samples is most of the work, so it's skipped if there would be no picks.
  if progress.is_enough() or limit == 0 or not is_candidate.has(true) {
    return ([], progress.is_enough())
  }

  choosing = @samples_for(:choosing, audience, options)
  choosing_sets = choosing.gather(is_candidate, told_nodes)
  stopping_sets = StoppingSets {
    samples_of: stopping.gather(is_candidate, told_nodes),
    sample_count: stopping.count,
  }

  chooser = Chooser.new(choosing_sets, choosing.count, @sizes, is_candidate)
  spec with_told = progress
  picks = choose_until_enough(chooser, edit progress, stopping_sets, limit)

  proof picks_are_best(picks, choosing_sets, @sizes, is_candidate, told_nodes, choosing)
  proof nothing_is_left(picks, choosing_sets, is_candidate, told_nodes, choosing)
  prove every pick in picks {
    is_set_of(pick.node, stopping_sets.samples_of, told_nodes, stopping)
  }

  proof enough_is_goal(self, picks, with_told, stopping_sets, told_nodes, options)
  prove every at in 0..picks.size {
    not @comes_to(goal, told_nodes + picked(picks)[..at], options)
  } by {
    enough_is_goal(self, picks[..at], with_told, stopping_sets, told_nodes, options)
    prove picked(picks[..at]) == picked(picks)[..at]
  }

  (picks, progress.is_enough())
}

// Names the picks, and measures them.
fn Network.plan_of(self, picks: [Pick], request: Request) -> RoundPlan {
  proved require @fits(request), every pick in picks { pick.node < @numbers.size }
  claim @are_starters_for(result.starters, picks, request)
  claim @is_round_reach(result.reach, picked(picks), request.told_nodes, request.options)

  (gains, reach) = @measure(picks.map(pick => pick.node), request.told_nodes, request.options)
  starters = List.filled_by(picks.size, at => Starter {
    name: @numbers.key_at(picks[at].node),
    gain: gains[at],
    newly_covered: picks[at].newly_covered,
  })

  RoundPlan { starters, reach }
}

const nobody = Reach { estimate: 0.0, low: 0.0, high: 0.0 }

// Returns what each starter adds to the told nodes and the starters before it, and the figures for
// them all.
fn Network.measure(
  self,
  starters: [Node],
  told_nodes: [Node],
  options: Options,
) -> (List<F64>, RoundReach) {
  proved require every node in starters { node < @numbers.size }
  proved require every node in told_nodes { node < @numbers.size }
  proved require options.are_valid()
  claim result.0.size == starters.size
  claim every at, gain in result.0 {
    @is_gain(gain, starters[at], told_nodes + starters[..at], options)
  }

  claim @is_round_reach(result.1, starters, told_nodes, options)

  // These answers are exact, and with no people there would be no targets to sample.
  no_reach = RoundReach { told: nobody, added: nobody, total: nobody }
  if starters.is_empty() and told_nodes.is_empty() { return ([], no_reach) }
  audience = Audience.of(@sizes)
  if audience.people == 0 { return (List.filled(starters.size, 0.0), no_reach) }

  // The told nodes go first, so a sample that holds one counts for no starter.
  counts = @samples_for(:measuring, audience, options).count_hits(told_nodes + starters)
  (told_counts, new_counts) = (counts[..told_nodes.size], counts[told_nodes.size..])
  spec drawn = @drawn(:measuring, options)
  proof parts_add_up(drawn, starters, told_nodes)
  prove (told_nodes + starters)[..told_nodes.size] == told_nodes
  prove told_counts.sum() == drawn.covered(told_nodes)
  prove new_counts.sum() == drawn.added(starters, told_nodes)
  prove every count in counts { count >= 0 }
  prove every end in 0..=new_counts.size { 0 <= new_counts[..end].sum() <= new_counts.sum() }

  gains = new_counts.map(count => people_for(count, audience.people, options))
  total = reach_for(counts.sum(), audience.people, options)
  prove @is_reach_of(total, drawn.covered(told_nodes + starters), options)

  // When one part is empty it's exactly 0, and the other is the whole.
  if told_nodes.is_empty() {
    return (gains, RoundReach { told: nobody, added: total, total })
  }

  told_set = Set.of(told_nodes)
  if starters.all(node => told_set.has(node)) {
    return (gains, RoundReach { told: total, added: nobody, total })
  }

  (
    gains,
    RoundReach {
      told: reach_for(told_counts.sum(), audience.people, options),
      added: reach_for(new_counts.sum(), audience.people, options),
      total,
    },
  )
}

fn Network.samples_for(self, purpose: Purpose, audience: Audience, options: Options) -> Samples {
  count = match purpose {
    :choosing => options.choosing_samples
    :measuring => options.measuring_samples
    // These are counted once for the told nodes, and gathered once. With no more of them than of
    // either other kind, that takes no longer than the rest of the plan.
    :stopping => min(options.choosing_samples, options.measuring_samples)
  }

  Samples { links_into: @links_into, audience, seed: options.seed, purpose, count }
}

// The chance of reaching a random person is the share of the audience that's reached.
fn people_for(hits: Int, people: Int, options: Options) -> F64 {
  F64(people) * (F64(hits) / F64(options.measuring_samples))
}

fn reach_for(hits: Int, people: Int, options: Options) -> Reach {
  proved require options.are_valid() and 0 <= hits <= options.measuring_samples

  (low, high) = interval.for_chance(hits, options.measuring_samples, options.confidence)
  estimate = people_for(hits, people, options)
  Reach { estimate, low: F64(people) * low, high: F64(people) * high }
}
