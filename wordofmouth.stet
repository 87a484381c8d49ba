// Chooses whom to tell first, so that news travels far through a network of chance links.
//
// This file has the public types and calls. internal/planning.stet does their work, and
// internal/definitions.stet has the terms that their claims use.

pub module

// No input may crash or hang the program that imports this.
must not panic
must terminate

part internal/planning, internal/definitions, internal/proofs/goal, internal/proofs/plan

import ./internal/audience { Audience, NodeSize }
import ./internal/cascade { Link, Node, is_network }
import ./internal/certain { Certain }

pub data Options {
  // More samples tell close rivals apart better, and take more time and memory.
  choosing_samples: Int = 100_000,
  // The fresh samples. Four times as many make the error range about half as wide.
  measuring_samples: Int = 100_000,
  // How often the error range has to hold the true reach, and how sure a plan has to be of its
  // goal. It's more than 0 and less than 1.
  confidence: F64 = 0.95,
  // The same network, options and seed give the same answer.
  seed: Int = 0,
}

// The number of people who hear the news on average, counting the starters' own. The range is about
// that average. Any one telling may spread much more, or much less.
pub data Reach { estimate: F64, low: F64, high: F64 }

pub data Starter {
  name: Text,
  // How many more people hear than with only the told nodes and earlier starters. It's measured on
  // the fresh samples, so a starter's gain can come out a little above an earlier one's.
  gain: F64,
  // Why it was chosen: the choosing samples that hold it, and no told node or earlier starter.
  newly_covered: Int,
}

// The starters are in the order that they were chosen, and their gains add up to the estimate.
pub data Plan { starters: List<Starter>, reach: Reach }

// The figures for a round of a campaign, in which some nodes are told anyway. They come from the
// same samples, so the first two estimates add up to the third. Their ranges don't.
pub data RoundReach {
  // What the told nodes reach alone.
  told: Reach,
  // The people who hear because of the starters, and otherwise wouldn't.
  added: Reach,
  total: Reach,
}

// The starters are in the order that they were chosen, and their gains add up to `reach.added`.
pub data RoundPlan { starters: List<Starter>, reach: RoundReach }

// The starters and the figures are those of a round with that many starters.
pub data GoalPlan {
  starters: List<Starter>,
  reach: RoundReach,
  // Whether the goal is certain, or the low end of an error range comes to it. That can be the
  // range of the samples that decide when to stop, so the total's estimate can come out below a met
  // goal.
  is_met: Bool,
}

pub type Problem =
  | bad_chance(F64)
  | bad_confidence(F64)
  | bad_sample_count(Int)
  | bad_starter_count(Int)
  | too_few_eligible(Size)
  | unknown_node(Text)

Problem is Shown {
  fn text(self) -> Text {
    match self {
      :bad_chance(chance) => "a link's chance has to be from 0 to 1, and {chance} isn't"
      :bad_confidence(level) => "the confidence has to be between 0 and 1, and {level} isn't"
      :bad_sample_count(count) => "a number of samples has to be from 1 to 2^32, and {count} isn't"
      :bad_starter_count(count) => "the number of starters can't be negative, and {count} is"
      :too_few_eligible(count) => "there are more starters to choose than eligible nodes ({count})"
      :unknown_node(name) => "the network has no node named \"{name}\""
    }
  }
}

// This isn't a case of Problem, since a new case would break each program that matches them all.
pub data BadSize { size: Int }

BadSize is Shown {
  fn text(self) -> Text {
    "a node's size has to be from 0 to 1,000,000,000, and {@size} isn't"
  }
}

// These aren't cases of Problem either.
pub type BadGoal = negative_goal(Int) | negative_limit(Int)

BadGoal is Shown {
  fn text(self) -> Text {
    match self {
      :negative_goal(goal) => "the goal can't be negative, and {goal} is"
      :negative_limit(limit) => "the limit on starters can't be negative, and {limit} is"
    }
  }
}

// Named nodes, their sizes, and the one-way links between them.
pub type Network {
  // Nodes are numbered from 0, in the order that they were added.
  numbers: Map<Text, Node> = Map(),
  sizes: List<NodeSize> = [],
  links_into: List<List<Link>> = [],
  // The links of chance 1 again, by where they start. Finding them for each plan would take a pass
  // over every link.
  sure_links_from: List<List<Node>> = [],
}
  claim @numbers.size == @links_into.size
  claim @numbers.size == @sizes.size
  claim every node in 0..@numbers.size { @numbers.value_at(node) == node }
  claim is_network(@links_into)
  claim certain.are_sure_links(@sure_links_from, @links_into)

pub fn Network.new() -> Network {
  claim result.names().is_empty()

  Network {}
}

// Returns the names of the nodes, in the order that they were added.
pub fn Network.names(self) -> List<Text> { @numbers.keys() }

// Adds a node, unless it's already there. Only a node that has no links needs this call.
pub fn Network.add_node(edit self, name: Str) {
  claim @names() == with_name((old self).names(), name)
  claim every node, links in @links_into { identical(links, (old self).links_to(node)) }
  claim @keeps_sizes(old self)

  _ = @find_or_add(name)
}

// Sets the number of people who hear when this node does, from 0 to a billion. It's 1 until set.
pub fn Network.set_size(edit self, name: Str, size: Int) fails Problem | BadSize {
  claim succeeds == ((old self).names().has(name) and 0 <= size <= 1_000_000_000)
  claim if fails problem {
    match problem {
      Problem(unknown) => @lacks_name(unknown, [name])
      BadSize(bad) => bad.size == size and not 0 <= size <= 1_000_000_000
    }
  }

  // Nothing changes but this node's size.
  claim if fails { identical(self, old self) }
  claim identical(self, Network { ..old self, sizes: @sizes })
  claim if succeeds {
    every node, found in @sizes {
      found == if @names()[node] == name { size } else { Int((old @sizes)[node]) }
    }
  }

  node = @find(name)
  @sizes[node] = NodeSize.of(size) else fail BadSize { size }
}

// Returns the number of people who hear when this node does.
pub fn Network.size_of(self, name: Str) -> Int fails Problem {
  claim succeeds == @names().has(name)
  claim if fails problem { @lacks_name(problem, [name]) }
  claim if succeeds { result == @sizes[@node_of(name)] }

  @sizes[@find(name)]
}

// Adds a one-way link: once `from` has the news, it passes it to `to` with this chance. Either node
// is added if it's new. A second link between the same nodes is a second, independent chance.
pub fn Network.add_link(edit self, from: Str, to: Str, chance: F64) fails Problem {
  claim succeeds == (0.0 <= chance <= 1.0)
  claim if fails problem { identical(problem, Problem.bad_chance(chance)) }
  claim if fails { identical(self, old self) }
  claim @keeps_sizes(old self)
  claim if succeeds {
    @names() == with_name(with_name((old self).names(), from), to)
  }

  // The network gains just this link, in this direction, and keeps all the others.
  claim if succeeds {
    every node, links in @links_into {
      earlier = (old self).links_to(node)
      if @names()[node] == to {
        identical(links, earlier + [Link { from: @numbers[from], chance }])
      } else {
        identical(links, earlier)
      }
    }
  }

  if not 0.0 <= chance <= 1.0 { fail :bad_chance(chance) }
  source = @find_or_add(from)
  target = @find_or_add(to)
  @links_into[target].push(Link { from: source, chance })
  if chance == 1.0 { @sure_links_from[source].push(target) }
}

// Chooses `count` starters, and estimates their reach on fresh samples. If there's an `eligible`
// list, the starters come from it. The other nodes still hear the news and pass it on.
pub fn Network.choose_starters(
  self,
  count: Int,
  eligible: [Text]? = none,
  options: Options = Options {},
) -> Plan fails Problem {
  spec listed = eligible else []
  spec eligible_count = @names().count(name => is_allowed(name, eligible))

  // A request is only refused if it can't be met, and the reason that's given is true.
  claim succeeds == (options.are_valid() and @has_all(listed) and 0 <= count <= eligible_count)
  claim if fails problem {
    match problem {
      :bad_starter_count(asked) => asked == count and count < 0
      :too_few_eligible(found) => found == eligible_count and found < count
      else => options.has_problem(problem) or @lacks_name(problem, listed)
    }
  }

  claim if succeeds { result.starters.size == count }
  claim if succeeds {
    every j in 0..result.starters.size {
      every i in 0..j { result.starters[i].name != result.starters[j].name }
    }
  }

  claim if succeeds and eligible is some(names) {
    every starter in result.starters { names.has(starter.name) }
  }

  // Each starter covers the most choosing samples that the earlier ones don't.
  claim if succeeds {
    every at, starter in result.starters {
      @is_best(starter, @nodes_of(result.starters)[..at], eligible, @drawn(:choosing, options))
    }
  }

  // The gains and the reach are counted on the measuring samples.
  claim if succeeds {
    every at, starter in result.starters {
      @is_gain(starter.gain, @node_of(starter.name), @nodes_of(result.starters)[..at], options)
    }
  }

  claim if succeeds { @is_reach(result.reach, @nodes_of(result.starters), options) }

  RoundPlan { starters, reach } = @choose_round(count, [], eligible, options)
  Plan { starters, reach: reach.total }
}

// Chooses `count` starters to add the most to the nodes that are `told` anyway. Those hear for
// certain and pass the news on. They're never chosen, even if they're listed as `eligible`.
pub fn Network.choose_round(
  self,
  count: Int,
  told: [Text],
  eligible: [Text]? = none,
  options: Options = Options {},
) -> RoundPlan fails Problem {
  spec listed = eligible else []
  spec eligible_count = @names().count(name => is_allowed(name, eligible) and not told.has(name))
  spec told_nodes = @nodes_named(told)

  // A request is only refused if it can't be met, and the reason that's given is true.
  claim succeeds
    == (options.are_valid()
      and @has_all(listed)
      and @has_all(told)
      and 0 <= count <= eligible_count)
  claim if fails problem {
    match problem {
      :bad_starter_count(asked) => asked == count and count < 0
      :too_few_eligible(found) => found == eligible_count and found < count
      else =>
        options.has_problem(problem) or @lacks_name(problem, listed) or @lacks_name(problem, told)
    }
  }

  claim if succeeds { result.starters.size == count }
  claim if succeeds {
    every j in 0..result.starters.size {
      every i in 0..j { result.starters[i].name != result.starters[j].name }
    }
  }

  claim if succeeds and eligible is some(names) {
    every starter in result.starters { names.has(starter.name) }
  }

  // Nobody is sent to a node that's already told.
  claim if succeeds {
    every starter in result.starters { not told.has(starter.name) }
  }

  // Each starter covers the most choosing samples that the told nodes and the earlier ones don't.
  claim if succeeds {
    every at, starter in result.starters {
      earlier = told_nodes + @nodes_of(result.starters)[..at]
      @is_best(starter, earlier, eligible, @drawn(:choosing, options))
    }
  }

  // The gains and the figures are counted on the measuring samples.
  claim if succeeds {
    every at, starter in result.starters {
      earlier = told_nodes + @nodes_of(result.starters)[..at]
      @is_gain(starter.gain, @node_of(starter.name), earlier, options)
    }
  }

  claim if succeeds {
    @is_round_reach(result.reach, @nodes_of(result.starters), told_nodes, options)
  }

  // A starter who only reaches people whom the told nodes reach anyway gets no credit.
  claim if succeeds {
    every starter in result.starters {
      if @drawn(:measuring, options).adds_nobody(@node_of(starter.name), told_nodes) {
        starter.gain == 0.0
      }
    }
  }

  request = @check_request(told, eligible, options)
  picks = @pick(count, request)
  RoundPlan { starters, reach } = @plan_of(picks, request)
  proof picks_are_in_turn(self, starters, picks, request, told, eligible)
  prove every at, starter in starters {
    if @drawn(:measuring, options).adds_nobody(@node_of(starter.name), told_nodes) {
      starter.gain == 0.0
    }
  } by {
    no_credit(
      self,
      starter.gain,
      @node_of(starter.name),
      told_nodes,
      @nodes_of(starters)[..at],
      options,
    )
  }

  RoundPlan { starters, reach }
}

// Chooses starters as for a round, until they and the `told` nodes reach `goal` people, for certain
// or at the options' confidence. It also stops at `limit` starters, or when no eligible node that's
// left covers a new sample.
pub fn Network.choose_for_goal(
  self,
  goal: Int,
  limit: Int,
  told: [Text] = [],
  eligible: [Text]? = none,
  options: Options = Options {},
) -> GoalPlan fails Problem | BadGoal {
  spec listed = eligible else []
  spec told_nodes = @nodes_named(told)

  // Falling short is never a refusal, and the reason that's given for one is true.
  claim succeeds
    == (goal >= 0 and limit >= 0 and options.are_valid() and @has_all(listed) and @has_all(told))
  claim if fails failure {
    match failure {
      BadGoal(:negative_goal(asked)) => asked == goal and goal < 0
      BadGoal(:negative_limit(asked)) => asked == limit and limit < 0
      Problem(problem) =>
        options.has_problem(problem) or @lacks_name(problem, listed) or @lacks_name(problem, told)
    }
  }

  // A round with that many starters isn't refused, and is just the same. So all that's claimed of
  // a round holds here too.
  claim if succeeds {
    result.starters.size
      <= @names().count(name => is_allowed(name, eligible) and not told.has(name))
  }

  claim if succeeds and @choose_round(result.starters.size, told, eligible, options) returns round {
    identical(round, RoundPlan { starters: result.starters, reach: result.reach })
  }

  // I never pay for more visits than I can afford, or for one that covers no new sample.
  claim if succeeds { result.starters.size <= limit }
  claim if succeeds {
    every starter in result.starters { starter.newly_covered > 0 }
  }

  // It stops as soon as it comes to the goal, and before that only if it has to.
  claim if succeeds {
    every at in 0..result.starters.size {
      not @comes_to(goal, told_nodes + @nodes_of(result.starters)[..at], options)
    }
  }

  claim if succeeds {
    chosen = told_nodes + @nodes_of(result.starters)
    @comes_to(goal, chosen, options)
      or result.starters.size == limit
      or @none_covers_more(chosen, eligible, options)
  }

  claim if succeeds and goal <= @sizes.sum() {
    is_enough = @comes_to(goal, told_nodes + @nodes_of(result.starters), options)
    result.is_met == (is_enough or result.reach.total.low >= F64(goal))
  }

  // Once the people who are certain to hear come to the goal, no starter is added, and it's met.
  claim if succeeds {
    every at in 0..result.starters.size {
      @certain_people(told_nodes + @nodes_of(result.starters)[..at]) < goal
    }
  }

  claim if succeeds and @certain_people(told_nodes + @nodes_of(result.starters)) >= goal {
    result.is_met
  }

  // A plan never gives up while I can afford a visit that would cover a new sample.
  claim if succeeds and not result.is_met {
    chosen = told_nodes + @nodes_of(result.starters)
    result.starters.size == limit or @none_covers_more(chosen, eligible, options)
  }

  // I'm never promised more people than there are, or sent anywhere for a goal of 0.
  claim if succeeds and goal > @sizes.sum() { not result.is_met }
  claim if succeeds and goal == 0 { result.starters.is_empty() and result.is_met }

  if goal < 0 { fail BadGoal.negative_goal(goal) }
  if limit < 0 { fail BadGoal.negative_limit(limit) }
  request = @check_request(told, eligible, options)
  (picks, is_enough) = @pick_for_goal(goal, limit, request)
  RoundPlan { starters, reach } = @plan_of(picks, request)
  prove every at in 0..picks.size {
    told_nodes + @nodes_of(starters)[..at] == request.told_nodes + picked(picks)[..at]
  }

  prove told_nodes + @nodes_of(starters) == request.told_nodes + picked(picks)
  proof picks_are_in_turn(self, starters, picks, request, told, eligible)
  proof is_the_round(self, RoundPlan { starters, reach }, told, eligible, options)
  proof certain.is_within_audience(told_nodes + @nodes_of(starters), @links_into, @sizes)

  // A range never ends above the number of people, but beyond 2^53 a goal could round down to it.
  is_measured = reach.total.low >= F64(goal) and goal <= @sizes.sum(size => Int(size))
  GoalPlan { starters, reach, is_met: is_enough or is_measured }
}

// Estimates the reach of starters that you've picked yourself. Naming one twice changes nothing.
pub fn Network.estimate_reach(self, starters: [Text], options: Options = Options {}) -> Reach
    fails Problem {
  claim succeeds == (options.are_valid() and @has_all(starters))
  claim if fails problem {
    options.has_problem(problem) or @lacks_name(problem, starters)
  }

  claim if succeeds { @is_reach(result, @nodes_named(starters), options) }

  @estimate_round(starters, [], options).total
}

// Estimates what starters that you've picked yourself add to the nodes that are `told` anyway. A
// starter that's already told is as if left out.
pub fn Network.estimate_round(
  self,
  starters: [Text],
  told: [Text],
  options: Options = Options {},
) -> RoundReach fails Problem {
  claim succeeds == (options.are_valid() and @has_all(starters) and @has_all(told))
  claim if fails problem {
    options.has_problem(problem) or @lacks_name(problem, starters) or @lacks_name(problem, told)
  }

  claim if succeeds {
    @is_round_reach(result, @nodes_named(starters), @nodes_named(told), options)
  }

  options.check()
  (_, reach) = @measure(@find_all(starters), @find_all(told), options)
  reach
}

fn Network.find_all(self, names: [Text]) -> List<Node> {
  claim succeeds == @has_all(names)
  claim if fails problem { @lacks_name(problem, names) }
  claim if succeeds { result.size == names.size }
  claim if succeeds {
    every at, node in result { node < @numbers.size and @numbers.key_at(node) == names[at] }
  }

  names.map(name => @find(name))
}

fn Network.find(self, name: Str) -> Node { @numbers.get(name) else fail Problem.unknown_node(name) }

fn Network.find_or_add(edit self, name: Str) -> Node {
  claim @names() == with_name((old self).names(), name)
  claim result < @numbers.size and @numbers.key_at(result) == name
  claim every node, links in @links_into { identical(links, (old self).links_to(node)) }
  claim @keeps_sizes(old self)

  if @numbers.get(name) is some(node) { return node }
  node = Node(@links_into.size)
  @numbers[name] = node
  @sizes.push(1)
  @links_into.push([])
  @sure_links_from.push([])
  node
}
