// Times the package on large random networks. The answers go to standard output, and the times to
// standard error.
import random
import wordofmouth { Network, Options }

// Each node has ten links on average, and low-numbered nodes have far more than their share.
fn random_network(node_count: Size, chance: F64) -> Network {
  var network = Network.new(), rng = random.new(1)
  for node in 0..node_count { network.add_node("{node}") }
  for _ in 0..10 * node_count {
    from = rng.below(1 + rng.below(node_count))
    network.add_link("{from}", "{rng.below(node_count)}", chance)
  }

  network
}

fn run(node_count: Size, chance: F64, starter_count: Size, samples: Int, has_round: Bool = false) {
  start = Clock.monotonic()
  var network = random_network(node_count, chance)
  built = Clock.monotonic()
  options = Options { choosing_samples: samples, measuring_samples: samples }
  plan = network.choose_starters(starter_count, options: options)
  Log.line("built in {built - start}, and chose in {Clock.monotonic() - built}")

  Console.print("{node_count} nodes: {plan.reach}")
  for starter in plan.starters { Console.print("  {starter}") }
  if has_round { run_round(edit network, starter_count, options) }
}

// Gives the nodes uneven sizes, and tells one in 200. This should take about as long as before.
fn run_round(edit network: Network, starter_count: Size, options: Options) {
  var rng = random.new(2)
  for name in network.names() { network.set_size(name, rng.below(1 + rng.below(2000))) }
  told = network.names().filter(_ => rng.below(200) == 0)

  start = Clock.monotonic()
  plan = network.choose_round(starter_count, told, options: options)
  Log.line("with sizes, chose a round in {Clock.monotonic() - start}")

  Console.print("{told.size} told: {plan.reach}")
  for starter in plan.starters { Console.print("  {starter}") }
  run_goal(network, plan.reach.total.estimate.to_int() else panic("it's finite"), told, options)
}

// Asks for the round's total as a goal, with no real limit. This should take a few more
// starters, and at most twice as long.
fn run_goal(network: Network, goal: Int, told: [Text], options: Options) {
  start = Clock.monotonic()
  plan = network.choose_for_goal(goal, Int.max_value(), told, options: options)
  Log.line("chose for a goal in {Clock.monotonic() - start}")

  Console.print("A goal of {goal} takes {plan.starters.size}, met {plan.is_met}: {plan.reach}")
}

fn main() {
  // In the first network news dies out, so samples are small. In the second it catches on.
  run(1_000_000, 0.08, 1000, 1_000_000, has_round: true)
  run(2000, 0.3, 50, 100_000)
}
