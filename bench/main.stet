// Times the package on large random networks. The answers go to standard output, and the times to
// standard error.
import random
import wordofmouth { Network, Options }

// Each node has ten links on average, and low-numbered nodes have far more than their share.
fn random_network(node_count: Size, chance: F64) -> Network {
  var network = Network.new(), rng = random.new(1)
  for node in 0..node_count { network.add_node("{node}") }
  for _ in 0..10 * node_count {
    from = rng.below(1 + rng.below(node_count))
    network.add_link("{from}", "{rng.below(node_count)}", chance)
  }

  network
}

fn options_with(samples: Int) -> Options {
  Options { choosing_samples: samples, measuring_samples: samples }
}

fn time_building(node_count: Size, chance: F64) -> Network {
  start = Clock.monotonic()
  network = random_network(node_count, chance)
  Log.line("built in {Clock.monotonic() - start}")
  network
}

fn time_starters(network: Network, count: Size, options: Options) {
  start = Clock.monotonic()
  plan = network.choose_starters(count, options: options)
  Log.line("chose starters in {Clock.monotonic() - start}")

  Console.print("{network.names().size} nodes: {plan.reach}")
  for starter in plan.starters { Console.print("  {starter}") }
}

// Returns the round's total. This should take about as long as choosing starters.
fn time_round(network: Network, count: Size, told: [Text], options: Options) -> Int {
  start = Clock.monotonic()
  plan = network.choose_round(count, told, options: options)
  Log.line("with sizes, chose a round in {Clock.monotonic() - start}")

  Console.print("{told.size} told: {plan.reach}")
  for starter in plan.starters { Console.print("  {starter}") }
  plan.reach.total.estimate.to_int() else panic("it's finite")
}

// There's no real limit. For a round's total, this should take a few more starters than that round,
// and at most twice as long.
fn time_goal(network: Network, goal: Int, told: [Text], options: Options) {
  start = Clock.monotonic()
  plan = network.choose_for_goal(goal, Int.max_value(), told, options: options)
  Log.line("chose for a goal in {Clock.monotonic() - start}")

  Console.print("A goal of {goal} takes {plan.starters.size}, met {plan.is_met}: {plan.reach}")
}

fn main() {
  // In this network news dies out, so samples are small.
  var quiet = time_building(1_000_000, 0.08)
  options = options_with(samples: 1_000_000)
  time_starters(quiet, 1000, options)

  // Now its nodes have uneven sizes, and one in 200 is told.
  var rng = random.new(2)
  for name in quiet.names() { quiet.set_size(name, rng.below(1 + rng.below(2000))) }
  told = quiet.names().filter(_ => rng.below(200) == 0)
  total = time_round(quiet, 1000, told, options)
  time_goal(quiet, total, told, options)

  // In this one news catches on, so samples are large.
  lively = time_building(2000, 0.3)
  time_starters(lively, 50, options_with(samples: 100_000))
}
