// Chooses whom to tell first, so that news travels far through a network of chance links.

pub module

// No input may crash or hang the program that imports this.
must not panic
must terminate

part internal/proofs/goal, internal/proofs/plan

import ./internal/audience { Audience, NodeSize }
import ./internal/cascade { Link, Node, is_network }
import ./internal/certain { Certain }
import ./internal/greedy { Chooser, Pick, picked }
import ./internal/interval
import ./internal/sampling { Purpose, SampleCount, Samples }
import ./internal/stop_rule { Progress, StoppingSets, choose_until_enough, hits_for }

pub data Options {
  // More samples tell close rivals apart better, and take more time and memory.
  choosing_samples: Int = 100_000,
  // The fresh samples. Four times as many make the error range about half as wide.
  measuring_samples: Int = 100_000,
  // How often the error range has to hold the true reach, and how sure a plan has to be of its
  // goal. It's more than 0 and less than 1.
  confidence: F64 = 0.95,
  // The same network, options and seed give the same answer.
  seed: Int = 0,
}

// The number of people who hear the news on average, counting the starters' own. The range is about
// that average. Any one telling may spread much more, or much less.
pub data Reach { estimate: F64, low: F64, high: F64 }

const nobody = Reach { estimate: 0.0, low: 0.0, high: 0.0 }

pub data Starter {
  name: Text,
  // How many more people hear than with only the told nodes and earlier starters. It's measured on
  // the fresh samples, so a starter's gain can come out a little above an earlier one's.
  gain: F64,
  // Why it was chosen: the choosing samples that hold it, and no told node or earlier starter.
  newly_covered: Int,
}

// The starters are in the order that they were chosen, and their gains add up to the estimate.
pub data Plan { starters: List<Starter>, reach: Reach }

// The figures for a round of a campaign, in which some nodes are told anyway. They come from the
// same samples, so the first two estimates add up to the third. Their ranges don't.
pub data RoundReach {
  // What the told nodes reach alone.
  told: Reach,
  // The people who hear because of the starters, and otherwise wouldn't.
  added: Reach,
  total: Reach,
}

// The starters are in the order that they were chosen, and their gains add up to `reach.added`.
pub data RoundPlan { starters: List<Starter>, reach: RoundReach }

// The starters and the figures are those of a round with that many starters.
pub data GoalPlan {
  starters: List<Starter>,
  reach: RoundReach,
  // Whether the goal is certain, or the low end of an error range comes to it. That can be the
  // range of the samples that decide when to stop, so the total's estimate can come out below a met
  // goal.
  is_met: Bool,
}

pub type Problem =
  | bad_chance(F64)
  | bad_confidence(F64)
  | bad_sample_count(Int)
  | bad_starter_count(Int)
  | too_few_eligible(Size)
  | unknown_node(Text)

Problem is Shown {
  fn text(self) -> Text {
    match self {
      :bad_chance(chance) => "a link's chance has to be from 0 to 1, and {chance} isn't"
      :bad_confidence(level) => "the confidence has to be between 0 and 1, and {level} isn't"
      :bad_sample_count(count) => "a number of samples has to be from 1 to 2^32, and {count} isn't"
      :bad_starter_count(count) => "the number of starters can't be negative, and {count} is"
      :too_few_eligible(count) => "there are more starters to choose than eligible nodes ({count})"
      :unknown_node(name) => "the network has no node named \"{name}\""
    }
  }
}

// This isn't a case of Problem, since a new case would break each program that matches them all.
pub data BadSize { size: Int }

BadSize is Shown {
  fn text(self) -> Text {
    "a node's size has to be from 0 to 1,000,000,000, and {@size} isn't"
  }
}

// These aren't cases of Problem either.
pub type BadGoal = negative_goal(Int) | negative_limit(Int)

BadGoal is Shown {
  fn text(self) -> Text {
    match self {
      :negative_goal(goal) => "the goal can't be negative, and {goal} is"
      :negative_limit(limit) => "the limit on starters can't be negative, and {limit} is"
    }
  }
}

// Named nodes, their sizes, and the one-way links between them.
pub type Network {
  // Nodes are numbered from 0, in the order that they were added.
  numbers: Map<Text, Node> = Map(),
  sizes: List<NodeSize> = [],
  links_into: List<List<Link>> = [],
  // The links of chance 1 again, by where they start. Finding them for each plan would take a pass
  // over every link.
  sure_links_from: List<List<Node>> = [],
}
  claim @numbers.size == @links_into.size
  claim @numbers.size == @sizes.size
  claim every node in 0..@numbers.size { @numbers.value_at(node) == node }
  claim is_network(@links_into)
  claim certain.are_sure_links(@sure_links_from, @links_into)

pub fn Network.new() -> Network {
  claim result.names().is_empty()

  Network {}
}

// Returns the names of the nodes, in the order that they were added.
pub fn Network.names(self) -> List<Text> { @numbers.keys() }

// Adds a node, unless it's already there. Only a node that has no links needs this call.
pub fn Network.add_node(edit self, name: Str) {
  claim @names() == with_name((old self).names(), name)
  claim every node, links in @links_into { identical(links, (old self).links_to(node)) }
  claim @keeps_sizes(old self)

  _ = @find_or_add(name)
}

// Sets the number of people who hear when this node does, from 0 to a billion. It's 1 until set.
pub fn Network.set_size(edit self, name: Str, size: Int) fails Problem | BadSize {
  claim succeeds == ((old self).names().has(name) and 0 <= size <= 1_000_000_000)
  claim if fails problem {
    match problem {
      Problem(unknown) => @lacks_name(unknown, [name])
      BadSize(bad) => bad.size == size and not 0 <= size <= 1_000_000_000
    }
  }

  // Nothing changes but this node's size.
  claim if fails { identical(self, old self) }
  claim identical(self, Network { ..old self, sizes: @sizes })
  claim if succeeds {
    every node, found in @sizes {
      found == if @names()[node] == name { size } else { Int((old @sizes)[node]) }
    }
  }

  node = @find(name)
  @sizes[node] = NodeSize.of(size) else fail BadSize { size }
}

// Returns the number of people who hear when this node does.
pub fn Network.size_of(self, name: Str) -> Int fails Problem {
  claim succeeds == @names().has(name)
  claim if fails problem { @lacks_name(problem, [name]) }
  claim if succeeds { result == @sizes[@node_of(name)] }

  @sizes[@find(name)]
}

// Adds a one-way link: once `from` has the news, it passes it to `to` with this chance. Either node
// is added if it's new. A second link between the same nodes is a second, independent chance.
pub fn Network.add_link(edit self, from: Str, to: Str, chance: F64) fails Problem {
  claim succeeds == (0.0 <= chance <= 1.0)
  claim if fails problem { identical(problem, Problem.bad_chance(chance)) }
  claim if fails { identical(self, old self) }
  claim @keeps_sizes(old self)
  claim if succeeds {
    @names() == with_name(with_name((old self).names(), from), to)
  }

  // The network gains just this link, in this direction, and keeps all the others.
  claim if succeeds {
    every node, links in @links_into {
      earlier = (old self).links_to(node)
      if @names()[node] == to {
        identical(links, earlier + [Link { from: @numbers[from], chance }])
      } else {
        identical(links, earlier)
      }
    }
  }

  if not 0.0 <= chance <= 1.0 { fail :bad_chance(chance) }
  source = @find_or_add(from)
  target = @find_or_add(to)
  @links_into[target].push(Link { from: source, chance })
  if chance == 1.0 { @sure_links_from[source].push(target) }
}

// Chooses `count` starters, and estimates their reach on fresh samples. If there's an `eligible`
// list, the starters come from it. The other nodes still hear the news and pass it on.
pub fn Network.choose_starters(
  self,
  count: Int,
  eligible: [Text]? = none,
  options: Options = Options {},
) -> Plan fails Problem {
  spec listed = eligible else []
  spec eligible_count = @names().count(name => is_allowed(name, eligible))

  // A request is only refused if it can't be met, and the reason that's given is true.
  claim succeeds == (options.are_valid() and @has_all(listed) and 0 <= count <= eligible_count)
  claim if fails problem {
    match problem {
      :bad_starter_count(asked) => asked == count and count < 0
      :too_few_eligible(found) => found == eligible_count and found < count
      else => options.has_problem(problem) or @lacks_name(problem, listed)
    }
  }

  claim if succeeds { result.starters.size == count }
  claim if succeeds {
    every j in 0..result.starters.size {
      every i in 0..j { result.starters[i].name != result.starters[j].name }
    }
  }

  claim if succeeds and eligible is some(names) {
    every starter in result.starters { names.has(starter.name) }
  }

  // Each starter covers the most choosing samples that the earlier ones don't.
  claim if succeeds {
    every at, starter in result.starters {
      @is_best(starter, @nodes_of(result.starters)[..at], eligible, @drawn(:choosing, options))
    }
  }

  // The gains and the reach are counted on the measuring samples.
  claim if succeeds {
    every at, starter in result.starters {
      @is_gain(starter.gain, @node_of(starter.name), @nodes_of(result.starters)[..at], options)
    }
  }

  claim if succeeds { @is_reach(result.reach, @nodes_of(result.starters), options) }

  RoundPlan { starters, reach } = @choose_round(count, [], eligible, options)
  Plan { starters, reach: reach.total }
}

// Chooses `count` starters to add the most to the nodes that are `told` anyway. Those hear for
// certain and pass the news on. They're never chosen, even if they're listed as `eligible`.
pub fn Network.choose_round(
  self,
  count: Int,
  told: [Text],
  eligible: [Text]? = none,
  options: Options = Options {},
) -> RoundPlan fails Problem {
  spec listed = eligible else []
  spec eligible_count = @names().count(name => is_allowed(name, eligible) and not told.has(name))
  spec told_nodes = @nodes_named(told)

  // A request is only refused if it can't be met, and the reason that's given is true.
  claim succeeds
    == (options.are_valid()
      and @has_all(listed)
      and @has_all(told)
      and 0 <= count <= eligible_count)
  claim if fails problem {
    match problem {
      :bad_starter_count(asked) => asked == count and count < 0
      :too_few_eligible(found) => found == eligible_count and found < count
      else =>
        options.has_problem(problem) or @lacks_name(problem, listed) or @lacks_name(problem, told)
    }
  }

  claim if succeeds { result.starters.size == count }
  claim if succeeds {
    every j in 0..result.starters.size {
      every i in 0..j { result.starters[i].name != result.starters[j].name }
    }
  }

  claim if succeeds and eligible is some(names) {
    every starter in result.starters { names.has(starter.name) }
  }

  // Nobody is sent to a node that's already told.
  claim if succeeds {
    every starter in result.starters { not told.has(starter.name) }
  }

  // Each starter covers the most choosing samples that the told nodes and the earlier ones don't.
  claim if succeeds {
    every at, starter in result.starters {
      earlier = told_nodes + @nodes_of(result.starters)[..at]
      @is_best(starter, earlier, eligible, @drawn(:choosing, options))
    }
  }

  // The gains and the figures are counted on the measuring samples.
  claim if succeeds {
    every at, starter in result.starters {
      earlier = told_nodes + @nodes_of(result.starters)[..at]
      @is_gain(starter.gain, @node_of(starter.name), earlier, options)
    }
  }

  claim if succeeds {
    @is_round_reach(result.reach, @nodes_of(result.starters), told_nodes, options)
  }

  // A starter who only reaches people whom the told nodes reach anyway gets no credit.
  claim if succeeds {
    every starter in result.starters {
      if @drawn(:measuring, options).adds_nobody(@node_of(starter.name), told_nodes) {
        starter.gain == 0.0
      }
    }
  }

  request = @check_request(told, eligible, options)
  picks = @pick(count, request)
  RoundPlan { starters, reach } = @plan_of(picks, request)
  proof picks_are_in_turn(self, starters, picks, request, told, eligible)
  prove every at, starter in starters {
    if @drawn(:measuring, options).adds_nobody(@node_of(starter.name), told_nodes) {
      starter.gain == 0.0
    }
  } by {
    no_credit(
      self,
      starter.gain,
      @node_of(starter.name),
      told_nodes,
      @nodes_of(starters)[..at],
      options,
    )
  }

  RoundPlan { starters, reach }
}

// Chooses starters as for a round, until they and the `told` nodes reach `goal` people, for certain
// or at the options' confidence. It also stops at `limit` starters, or when no eligible node that's
// left covers a new sample.
pub fn Network.choose_for_goal(
  self,
  goal: Int,
  limit: Int,
  told: [Text] = [],
  eligible: [Text]? = none,
  options: Options = Options {},
) -> GoalPlan fails Problem | BadGoal {
  spec listed = eligible else []
  spec told_nodes = @nodes_named(told)

  // Falling short is never a refusal, and the reason that's given for one is true.
  claim succeeds
    == (goal >= 0 and limit >= 0 and options.are_valid() and @has_all(listed) and @has_all(told))
  claim if fails failure {
    match failure {
      BadGoal(:negative_goal(asked)) => asked == goal and goal < 0
      BadGoal(:negative_limit(asked)) => asked == limit and limit < 0
      Problem(problem) =>
        options.has_problem(problem) or @lacks_name(problem, listed) or @lacks_name(problem, told)
    }
  }

  // A round with that many starters isn't refused, and is just the same. So all that's claimed of
  // a round holds here too.
  claim if succeeds {
    result.starters.size
      <= @names().count(name => is_allowed(name, eligible) and not told.has(name))
  }

  claim if succeeds and @choose_round(result.starters.size, told, eligible, options) returns round {
    identical(round, RoundPlan { starters: result.starters, reach: result.reach })
  }

  // I never pay for more visits than I can afford, or for one that covers no new sample.
  claim if succeeds { result.starters.size <= limit }
  claim if succeeds {
    every starter in result.starters { starter.newly_covered > 0 }
  }

  // It stops as soon as it comes to the goal, and before that only if it has to.
  claim if succeeds {
    every at in 0..result.starters.size {
      not @comes_to(goal, told_nodes + @nodes_of(result.starters)[..at], options)
    }
  }

  claim if succeeds {
    chosen = told_nodes + @nodes_of(result.starters)
    @comes_to(goal, chosen, options)
      or result.starters.size == limit
      or @none_covers_more(chosen, eligible, options)
  }

  claim if succeeds and goal <= @sizes.sum() {
    is_enough = @comes_to(goal, told_nodes + @nodes_of(result.starters), options)
    result.is_met == (is_enough or result.reach.total.low >= F64(goal))
  }

  // Once the people who are certain to hear come to the goal, no starter is added, and it's met.
  claim if succeeds {
    every at in 0..result.starters.size {
      @certain_people(told_nodes + @nodes_of(result.starters)[..at]) < goal
    }
  }

  claim if succeeds and @certain_people(told_nodes + @nodes_of(result.starters)) >= goal {
    result.is_met
  }

  // A plan never gives up while I can afford a visit that would cover a new sample.
  claim if succeeds and not result.is_met {
    chosen = told_nodes + @nodes_of(result.starters)
    result.starters.size == limit or @none_covers_more(chosen, eligible, options)
  }

  // I'm never promised more people than there are, or sent anywhere for a goal of 0.
  claim if succeeds and goal > @sizes.sum() { not result.is_met }
  claim if succeeds and goal == 0 { result.starters.is_empty() and result.is_met }

  if goal < 0 { fail BadGoal.negative_goal(goal) }
  if limit < 0 { fail BadGoal.negative_limit(limit) }
  request = @check_request(told, eligible, options)
  (picks, is_enough) = @pick_for_goal(goal, limit, request)
  RoundPlan { starters, reach } = @plan_of(picks, request)
  prove every at in 0..picks.size {
    told_nodes + @nodes_of(starters)[..at] == request.told_nodes + picked(picks)[..at]
  }

  prove told_nodes + @nodes_of(starters) == request.told_nodes + picked(picks)
  proof picks_are_in_turn(self, starters, picks, request, told, eligible)
  proof is_the_round(self, RoundPlan { starters, reach }, told, eligible, options)
  proof certain.is_within_audience(told_nodes + @nodes_of(starters), @links_into, @sizes)

  // A range never ends above the number of people, but beyond 2^53 a goal could round down to it.
  is_measured = reach.total.low >= F64(goal) and goal <= @sizes.sum(size => Int(size))
  GoalPlan { starters, reach, is_met: is_enough or is_measured }
}

// Estimates the reach of starters that you've picked yourself. Naming one twice changes nothing.
pub fn Network.estimate_reach(self, starters: [Text], options: Options = Options {}) -> Reach
    fails Problem {
  claim succeeds == (options.are_valid() and @has_all(starters))
  claim if fails problem {
    options.has_problem(problem) or @lacks_name(problem, starters)
  }

  claim if succeeds { @is_reach(result, @nodes_named(starters), options) }

  @estimate_round(starters, [], options).total
}

// Estimates what starters that you've picked yourself add to the nodes that are `told` anyway. A
// starter that's already told is as if left out.
pub fn Network.estimate_round(
  self,
  starters: [Text],
  told: [Text],
  options: Options = Options {},
) -> RoundReach fails Problem {
  claim succeeds == (options.are_valid() and @has_all(starters) and @has_all(told))
  claim if fails problem {
    options.has_problem(problem) or @lacks_name(problem, starters) or @lacks_name(problem, told)
  }

  claim if succeeds {
    @is_round_reach(result, @nodes_named(starters), @nodes_named(told), options)
  }

  options.check()
  (_, reach) = @measure(@find_all(starters), @find_all(told), options)
  reach
}

// A request to choose starters, once it has been checked. Throughout the package, `told` is names
// and `told_nodes` is their numbers, and a candidate is a node that's eligible and not told.
data Request { told_nodes: List<Node>, is_candidate: List<Bool>, options: Options }

fn Network.check_request(self, told: [Text], eligible: [Text]?, options: Options) -> Request {
  spec listed = eligible else []
  claim succeeds == (options.are_valid() and @has_all(told) and @has_all(listed))
  claim if fails problem {
    options.has_problem(problem) or @lacks_name(problem, told) or @lacks_name(problem, listed)
  }

  claim if succeeds {
    @is_request_for(result, told, eligible) and identical(result.options, options)
  }

  options.check()
  told_nodes = @find_all(told)
  var is_candidate = List.filled(@numbers.size, eligible is none)
  set_flags(edit is_candidate, @find_all(eligible else []), true)
  prove every node, is_set in is_candidate { is_set == is_allowed(@numbers.key_at(node), eligible) }

  set_flags(edit is_candidate, told_nodes, false)
  prove every node in 0..@numbers.size {
    (any other in told_nodes { other == node }) == told.has(@numbers.key_at(node))
  }

  prove every node, is_set in is_candidate {
    is_set == (is_allowed(@numbers.key_at(node), eligible) and not told.has(@numbers.key_at(node)))
  }

  Request { told_nodes, is_candidate, options }
}

fn set_flags(edit flags: [Bool], nodes: [Node], value: Bool) {
  proved require every node in nodes { node < flags.size }
  claim every node, flag in flags {
    flag == if any other in nodes { other == node } { value } else { (old flags)[node] }
  }

  for node in nodes { flags[node] = value }
}

fn Network.pick(self, count: Int, request: Request) -> List<Pick> {
  proved require @fits(request)
  claim if succeeds { @are_best_picks(result, request) }

  Request { told_nodes, is_candidate, options } = request
  candidate_count = is_candidate.count(is_set => is_set)
  if count < 0 { fail Problem.bad_starter_count(count) }
  if count > candidate_count { fail Problem.too_few_eligible(candidate_count) }

  if count == 0 { return [] }
  audience = Audience.of(@sizes)
  choosing = @samples_for(:choosing, audience, options)
  samples_of = choosing.gather(is_candidate, told_nodes)
  picks = greedy.choose(samples_of, choosing.count, @sizes, is_candidate, count)
  proof picks_are_best(picks, samples_of, @sizes, is_candidate, told_nodes, choosing)
  picks
}

// Returns the picks, and whether they and the told nodes come to the goal. This draws the samples,
// and stop_rule.stet decides.
fn Network.pick_for_goal(self, goal: Int, limit: Int, request: Request) -> (List<Pick>, Bool) {
  proved require @fits(request), goal >= 0, limit >= 0
  claim result.0.size <= min(limit, request.is_candidate.count(is_set => is_set))
  claim every pick in result.0 { pick.newly_covered > 0 }
  claim @are_best_picks(result.0, request)
  claim every at in 0..result.0.size {
    not @comes_to(goal, request.told_nodes + picked(result.0)[..at], request.options)
  }

  claim result.1 == @comes_to(goal, request.told_nodes + picked(result.0), request.options)
  claim result.1
    or result.0.size == limit
    or is_nothing_left(
      request.told_nodes + picked(result.0),
      request.is_candidate,
      @drawn(:choosing, request.options),
    )

  Request { told_nodes, is_candidate, options } = request

  // These answers are exact, and need no samples.
  if goal == 0 { return ([], true) }
  audience = Audience.of(@sizes)
  if audience.people == 0 { return ([], false) }

  stopping = @samples_for(:stopping, audience, options)
  hits_needed = hits_for(goal, audience.people, stopping.count, options.confidence)
  var progress = Progress.new(goal, Certain.new(@links_into, @sure_links_from, @sizes), hits_needed)
  progress.add(told_nodes, stopping.count_covered(told_nodes))
  prove progress.is_enough() == @comes_to(goal, told_nodes, options)

  // Gathering the samples is most of the work, so it's skipped if there would be no picks.
  if progress.is_enough() or limit == 0 or not is_candidate.has(true) {
    return ([], progress.is_enough())
  }

  choosing = @samples_for(:choosing, audience, options)
  choosing_sets = choosing.gather(is_candidate, told_nodes)
  gathered = stopping.gather(is_candidate, told_nodes)
  stopping_sets = StoppingSets { samples_of: gathered, sample_count: stopping.count }
  chooser = Chooser.new(choosing_sets, choosing.count, @sizes, is_candidate)
  spec with_told = progress
  picks = choose_until_enough(chooser, edit progress, stopping_sets, limit)
  proof picks_are_best(picks, choosing_sets, @sizes, is_candidate, told_nodes, choosing)
  proof nothing_is_left(picks, choosing_sets, is_candidate, told_nodes, choosing)
  prove every pick in picks { is_set_of(pick.node, gathered, told_nodes, stopping) }
  proof enough_is_goal(self, picks, with_told, stopping_sets, told_nodes, options)
  prove every at in 0..picks.size {
    not @comes_to(goal, told_nodes + picked(picks)[..at], options)
  } by {
    enough_is_goal(self, picks[..at], with_told, stopping_sets, told_nodes, options)
    prove picked(picks[..at]) == picked(picks)[..at]
  }

  (picks, progress.is_enough())
}

// Names the picks, and measures them.
fn Network.plan_of(self, picks: [Pick], request: Request) -> RoundPlan {
  proved require @fits(request), every pick in picks { pick.node < @numbers.size }

  claim @are_starters_for(result.starters, picks, request)
  claim @is_round_reach(result.reach, picked(picks), request.told_nodes, request.options)

  (gains, reach) = @measure(picks.map(pick => pick.node), request.told_nodes, request.options)
  starters = List.filled_by(picks.size, at => Starter {
    name: @numbers.key_at(picks[at].node),
    gain: gains[at],
    newly_covered: picks[at].newly_covered,
  })

  RoundPlan { starters, reach }
}

// Returns what each starter adds to the told nodes and the starters before it, and the figures for
// them all.
fn Network.measure(
  self,
  starters: [Node],
  told_nodes: [Node],
  options: Options,
) -> (List<F64>, RoundReach) {
  proved require every node in starters { node < @numbers.size }
  proved require every node in told_nodes { node < @numbers.size }
  proved require options.are_valid()
  claim result.0.size == starters.size
  claim every at, gain in result.0 {
    @is_gain(gain, starters[at], told_nodes + starters[..at], options)
  }

  claim @is_round_reach(result.1, starters, told_nodes, options)

  // These answers are exact, and with no people there would be no targets to sample.
  no_reach = RoundReach { told: nobody, added: nobody, total: nobody }
  if starters.is_empty() and told_nodes.is_empty() { return ([], no_reach) }
  audience = Audience.of(@sizes)
  if audience.people == 0 { return (List.filled(starters.size, 0.0), no_reach) }

  // The told nodes go first, so a sample that holds one counts for no starter.
  counts = @samples_for(:measuring, audience, options).count_hits(told_nodes + starters)
  (told_counts, new_counts) = (counts[..told_nodes.size], counts[told_nodes.size..])
  spec drawn = @drawn(:measuring, options)
  proof parts_add_up(drawn, starters, told_nodes)
  prove (told_nodes + starters)[..told_nodes.size] == told_nodes
  prove told_counts.sum() == drawn.covered(told_nodes)
  prove new_counts.sum() == drawn.added(starters, told_nodes)
  prove every count in counts { count >= 0 }
  prove every end in 0..=new_counts.size { 0 <= new_counts[..end].sum() <= new_counts.sum() }

  gains = new_counts.map(count => people_for(count, audience.people, options))
  total = reach_for(counts.sum(), audience.people, options)
  prove @is_reach_of(total, drawn.covered(told_nodes + starters), options)

  // When one part is empty it's exactly 0, and the other is the whole.
  if told_nodes.is_empty() {
    return (gains, RoundReach { told: nobody, added: total, total })
  }

  told_set = Set.of(told_nodes)
  if starters.all(node => told_set.has(node)) {
    return (gains, RoundReach { told: total, added: nobody, total })
  }

  (
    gains,
    RoundReach {
      told: reach_for(told_counts.sum(), audience.people, options),
      added: reach_for(new_counts.sum(), audience.people, options),
      total,
    },
  )
}

fn Network.samples_for(self, purpose: Purpose, audience: Audience, options: Options) -> Samples {
  count = match purpose {
    :choosing => options.choosing_samples
    :measuring => options.measuring_samples
    // These are counted once for the told nodes, and gathered once. With no more of them than of
    // either other kind, that takes no longer than the rest of the plan.
    :stopping => min(options.choosing_samples, options.measuring_samples)
  }

  Samples { links_into: @links_into, audience, seed: options.seed, purpose, count }
}

// The chance of reaching a random person is the share of the audience that's reached.
fn people_for(hits: Int, people: Int, options: Options) -> F64 {
  F64(people) * (F64(hits) / F64(options.measuring_samples))
}

fn reach_for(hits: Int, people: Int, options: Options) -> Reach {
  proved require options.are_valid() and 0 <= hits <= options.measuring_samples

  (low, high) = interval.for_chance(hits, options.measuring_samples, options.confidence)
  estimate = people_for(hits, people, options)
  Reach { estimate, low: F64(people) * low, high: F64(people) * high }
}

fn Options.check(self) {
  claim succeeds == @are_valid()
  claim if fails problem { @has_problem(problem) }

  for count in [@choosing_samples, @measuring_samples] {
    if SampleCount.of(count) is none { fail Problem.bad_sample_count(count) }
  }

  if not 0.0 < @confidence < 1.0 { fail Problem.bad_confidence(@confidence) }
}

fn Network.find_all(self, names: [Text]) -> List<Node> {
  claim succeeds == @has_all(names)
  claim if fails problem { @lacks_name(problem, names) }
  claim if succeeds { result.size == names.size }
  claim if succeeds {
    every at, node in result { node < @numbers.size and @numbers.key_at(node) == names[at] }
  }

  names.map(name => @find(name))
}

fn Network.find(self, name: Str) -> Node { @numbers.get(name) else fail Problem.unknown_node(name) }

fn Network.find_or_add(edit self, name: Str) -> Node {
  claim @names() == with_name((old self).names(), name)
  claim result < @numbers.size and @numbers.key_at(result) == name
  claim every node, links in @links_into { identical(links, (old self).links_to(node)) }
  claim @keeps_sizes(old self)

  if @numbers.get(name) is some(node) { return node }
  node = Node(@links_into.size)
  @numbers[name] = node
  @sizes.push(1)
  @links_into.push([])
  @sure_links_from.push([])
  node
}

// The claims are written in terms of these definitions, which are never compiled.

spec fn with_name(names: [Text], name: Str) -> [Text] {
  if names.has(name) { names } else { names + [name] }
}

// A node that hasn't been added has no links.
spec fn Network.links_to(self, node: Int) -> [Link] {
  if 0 <= node < @links_into.size { @links_into[node] } else { [] }
}

// Whether the earlier nodes have the sizes that they had, and any new ones have size 1.
spec fn Network.keeps_sizes(self, earlier: Network) -> Bool {
  every node, size in @sizes {
    size == if node < earlier.sizes.size { earlier.sizes[node] } else { 1 }
  }
}

// The samples that are drawn for a purpose.
spec fn Network.drawn(self, purpose: Purpose, options: Options) -> Samples {
  Samples {
    links_into: @links_into,
    audience: Audience.of(@sizes),
    seed: options.seed,
    purpose,
    count: match purpose {
      :choosing => options.choosing_samples
      :measuring => options.measuring_samples
      :stopping => min(options.choosing_samples, options.measuring_samples)
    },
  }
}

// A node's place in the order that they were added, or -1 if there's no such node.
spec fn Network.node_of(self, name: Str) -> Int {
  if @numbers.get(name) is some(node) { node } else { -1 }
}

spec fn Network.nodes_of(self, starters: [Starter]) -> [Int] {
  starters.map(starter => @node_of(starter.name))
}

spec fn Network.nodes_named(self, names: [Text]) -> [Int] { names.map(name => @node_of(name)) }

spec fn is_allowed(name: Str, eligible: [Text]?) -> Bool {
  if eligible is some(names) { names.has(name) } else { true }
}

// Whether a starter is the right one to follow the earlier nodes.
spec fn Network.is_best(
  self,
  starter: Starter,
  earlier: [Int],
  eligible: [Text]?,
  drawn: Samples,
) -> Bool {
  node = @node_of(starter.name)
  node >= 0
    and starter.newly_covered == drawn.newly_covered(node, earlier)
    and every rival in 0..@numbers.size {
      if is_allowed(@numbers.key_at(rival), eligible) and not earlier.has(rival) {
        drawn.newly_covered(rival, earlier) < starter.newly_covered
          or (drawn.newly_covered(rival, earlier) == starter.newly_covered
            and (@sizes[rival] < @sizes[node] or (@sizes[rival] == @sizes[node] and rival >= node)))
      }
    }
}

// Whether no eligible node covers a choosing sample that these nodes don't.
spec fn Network.none_covers_more(self, nodes: [Int], eligible: [Text]?, options: Options) -> Bool {
  every rival in 0..@numbers.size {
    if is_allowed(@numbers.key_at(rival), eligible) {
      @drawn(:choosing, options).newly_covered(rival, nodes) == 0
    }
  }
}

// Whether a request has good options, and is about this network's nodes.
spec fn Network.fits(self, request: Request) -> Bool {
  request.options.are_valid()
    and request.is_candidate.size == @numbers.size
    and every node in request.told_nodes { node < @numbers.size }
}

spec fn Network.is_request_for(self, request: Request, told: [Text], eligible: [Text]?) -> Bool {
  @fits(request)
    and @nodes_named(told) == request.told_nodes.map(node => Int(node))
    and request.is_candidate
      == @names().map(name => is_allowed(name, eligible) and not told.has(name))
}

// Whether the starters are the picks by name, each with its gain.
spec fn Network.are_starters_for(
  self,
  starters: [Starter],
  picks: [Pick],
  request: Request,
) -> Bool {
  starters.size == picks.size
    and @nodes_of(starters) == picked(picks)
    and every at, starter in starters {
      earlier = request.told_nodes + picked(picks)[..at]
      picks[at].node < @numbers.size
        and starter.name == @numbers.key_at(picks[at].node)
        and starter.newly_covered == picks[at].newly_covered
        and @is_gain(starter.gain, picks[at].node, earlier, request.options)
    }
}

// Whether each pick is the right one to follow the told nodes and the picks before it.
spec fn Network.are_best_picks(self, picks: [Pick], request: Request) -> Bool {
  drawn = @drawn(:choosing, request.options)
  every at, pick in picks {
    earlier = request.told_nodes + picked(picks)[..at]
    pick.node < request.is_candidate.size
      and request.is_candidate[pick.node]
      and not picked(picks)[..at].has(pick.node)
      and is_best_pick(pick, earlier, @sizes, request.is_candidate, drawn)
  }
}

spec fn Options.are_valid(self) -> Bool {
  1 <= @choosing_samples <= 1 << 32
    and 1 <= @measuring_samples <= 1 << 32
    and 0.0 < @confidence < 1.0
}

spec fn Options.has_problem(self, problem: Problem) -> Bool {
  match problem {
    :bad_sample_count(count) =>
      (count == @choosing_samples or count == @measuring_samples) and not 1 <= count <= 1 << 32
    :bad_confidence(level) => identical(level, @confidence) and not 0.0 < level < 1.0
    else => false
  }
}

spec fn Network.has_all(self, names: [Text]) -> Bool {
  every name in names { @names().has(name) }
}

spec fn Network.lacks_name(self, problem: Problem, names: [Text]) -> Bool {
  problem is :unknown_node(name) and names.has(name) and not @names().has(name)
}

spec fn Network.certain_people(self, nodes: [Int]) -> Int {
  certain.people_from(nodes, @links_into, @sizes)
}

// Whether enough people are certain to hear, or enough of the stopping samples show it.
spec fn Network.comes_to(self, goal: Int, nodes: [Int], options: Options) -> Bool {
  if @certain_people(nodes) >= goal { return true }
  if not (options.are_valid() and 0 < goal <= Int.max_value() and 0 < @sizes.sum() <= 1 << 62) {
    return false
  }

  drawn = @drawn(:stopping, options)
  drawn.covered(nodes) >= hits_for(goal, @sizes.sum(), drawn.count, options.confidence)
}

// The same share of the people as these hits are of the measuring samples.
spec fn Network.scale_up(self, hits: Int, options: Options) -> F64 {
  if @sizes.sum() == 0 { return 0.0 }
  F64(@sizes.sum()) * (F64(hits) / F64(options.measuring_samples))
}

spec fn Network.is_gain(self, gain: F64, node: Int, earlier: [Int], options: Options) -> Bool {
  hits = @drawn(:measuring, options).newly_covered(node, earlier)
  identical(gain, @scale_up(hits, options))
}

spec fn Network.is_reach(self, reach: Reach, starters: [Int], options: Options) -> Bool {
  if starters.is_empty() { return is_zero(reach) }
  @is_reach_of(reach, @drawn(:measuring, options).covered(starters), options)
}

spec fn Network.is_round_reach(
  self,
  reach: RoundReach,
  starters: [Int],
  told_nodes: [Int],
  options: Options,
) -> Bool {
  @is_reach(reach.told, told_nodes, options)
    and @is_reach(reach.total, told_nodes + starters, options)
    and if every node in starters { told_nodes.has(node) } {
      is_zero(reach.added)
    } else {
      @is_reach_of(reach.added, @drawn(:measuring, options).added(starters, told_nodes), options)
    }
}

// Whether these are the estimate and the range for this many of the measuring samples.
spec fn Network.is_reach_of(self, reach: Reach, hits: Int, options: Options) -> Bool {
  if not (options.are_valid() and 0 <= hits <= options.measuring_samples) { return false }
  if @sizes.sum() == 0 { return is_zero(reach) }

  (low, high) = interval.for_chance(hits, options.measuring_samples, options.confidence)
  identical(reach.estimate, @scale_up(hits, options))
    and identical(reach.low, F64(@sizes.sum()) * low)
    and identical(reach.high, F64(@sizes.sum()) * high)
}

spec fn is_zero(reach: Reach) -> Bool {
  identical(reach, Reach { estimate: 0.0, low: 0.0, high: 0.0 })
}
