// The plain version: slow, obvious ways to get the package's answers, for the tests to compare
// with. Keep it apart from the code that it checks. It only shares the formula for a range.
import random
import ../wordofmouth { GoalPlan, Network, Options, Reach, RoundPlan, Starter }
import ../internal/interval
import ./helpers { Arrow, all_zero, names_in }

// Returns the nodes that hear, if just these links pass the news on.
fn spread(open: [Arrow], starters: [Text]) -> Set<Text> {
  var heard = Set.of(starters)
  for _ in open {
    for arrow in open {
      if heard.has(arrow.from) { heard.add(arrow.to) }
    }
  }

  heard
}

// Goes through every way that the links could turn out, and spreads the news forward. A node that
// isn't in `sizes` has size 1.
pub fn true_reach(arrows: [Arrow], starters: [Text], sizes: [(Text, Int)] = []) -> F64 {
  size_of = Map.of_pairs(sizes)
  var reach = 0.0
  for outcome in 0..(1 << arrows.size) {
    var weight = 1.0, open = List<Arrow>()
    for at, arrow in arrows {
      is_open = ((outcome >> at) & 1) == 1
      weight *= if is_open { arrow.chance } else { 1.0 - arrow.chance }
      if is_open { open.push(arrow) }
    }

    heard = spread(open, starters)
    reach += weight * F64(heard.keys().sum(name => size_of.get(name) else 1))
  }

  reach
}

// Lists each node's name once for each of its people.
pub fn people_in(network: Network) -> List<Text> {
  network.names().flat_map(name => List.filled(network.size_of(name), name))
}

// The claims take their samples from the package's own code, so this draws them without it. The
// choosing samples have the even streams, from 0, and the measuring ones have the odd, from 1.
fn plain_samples(
  arrows: [Arrow],
  people: [Text],
  seed: Int,
  first: Int,
  count: Size,
) -> List<List<Text>> {
  if people.is_empty() { return [] }
  List.filled_by(count, number => {
    var rng = random.stream(seed, first + 2 * number)
    var sample: List<Text> = [people[rng.below(people.size)]], done = 0
    while done < sample.size {
      for arrow in arrows {
        if arrow.to == sample[done] and rng.chance(arrow.chance) { sample.push_unique(arrow.from) }
      }

      done += 1
    }

    sample
  })
}

fn plain_reach(hits: Size, people: Size, options: Options) -> Reach {
  share = F64(hits) / F64(options.measuring_samples)
  (low, high) = interval.for_chance(hits, options.measuring_samples, options.confidence)
  Reach { estimate: F64(people) * share, low: F64(people) * low, high: F64(people) * high }
}

pub fn plain_round(
  arrows: [Arrow],
  network: Network,
  eligible: [Text],
  told: [Text],
  count: Size,
  options: Options,
) -> RoundPlan {
  people = people_in(network)
  var choosing = plain_samples(arrows, people, options.seed, 0, options.choosing_samples)
  var measuring = plain_samples(arrows, people, options.seed, 1, options.measuring_samples)
  all = measuring.size
  choosing.retain(sample => not told.any(name => sample.has(name)))
  measuring.retain(sample => not told.any(name => sample.has(name)))
  untold = measuring.size

  // The sort is stable, so nodes of one size stay in the order that they were added.
  var left = network.names().filter(name => eligible.has(name) and not told.has(name))
  left.sort_by(name => -people.count(person => person == name))
  var starters = List<Starter>()
  for _ in 0..count {
    scores = left.map(name => choosing.count(sample => sample.has(name)))
    newly_covered = scores.max() else panic("a node is left")
    name = left.remove(scores.find(newly_covered) else panic("the best score is a score"))
    gain = plain_reach(measuring.count(sample => sample.has(name)), people.size, options).estimate
    starters.push(Starter { name, gain, newly_covered })
    choosing.retain(sample => not sample.has(name))
    measuring.retain(sample => not sample.has(name))
  }

  var reach = all_zero
  if told.size > 0 { reach.told = plain_reach(all - untold, people.size, options) }
  if count > 0 {
    reach.added = plain_reach(untold - measuring.size, people.size, options)
  }

  if told.size + count > 0 {
    reach.total = plain_reach(all - measuring.size, people.size, options)
  }

  RoundPlan { starters, reach }
}

// Spreads the news forward, by just the links that can't fail.
fn plain_certain(arrows: [Arrow], people: [Text], names: [Text]) -> Int {
  heard = spread(arrows.filter(arrow => arrow.chance == 1.0), names)
  people.count(name => heard.has(name))
}

// Tries a round with one more starter at a time. The stopping samples have the even streams from
// 2^33.
pub fn plain_goal_plan(
  arrows: [Arrow],
  network: Network,
  eligible: [Text],
  told: [Text],
  goal: Int,
  limit: Int,
  options: Options,
) -> GoalPlan {
  people = people_in(network)
  all = min(options.choosing_samples, options.measuring_samples)
  stopping = plain_samples(arrows, people, options.seed, 1 << 33, all)
  left = eligible.count(name => not told.has(name))
  var round = plain_round(arrows, network, eligible, told, 0, options)
  loop {
    names = told + names_in(round.starters)
    hits = stopping.count(sample => names.any(name => sample.has(name)))
    (low, _) = interval.for_chance(hits, all, options.confidence)
    is_enough = plain_certain(arrows, people, names) >= goal or F64(people.size) * low >= F64(goal)
    count = round.starters.size
    if not is_enough and count < limit and count < left {
      next = plain_round(arrows, network, eligible, told, count + 1, options)
      if next.starters[count].newly_covered > 0 {
        round = next
        continue
      }
    }

    is_met = is_enough or round.reach.total.low >= F64(goal)
    return GoalPlan { starters: round.starters, reach: round.reach, is_met }
  }
}
