// A program that was written before there were sizes and told nodes. It names every field and every
// case that the package had then, so it stops compiling if one is added. Leave it as it is.
import random
import wordofmouth { Network, Options, Plan, Problem, Reach, Starter }

fn exit_code(problem: Problem) -> u8 {
  match problem {
    :bad_chance(_) | :bad_confidence(_) | :bad_sample_count(_) | :bad_starter_count(_) => 2
    :too_few_eligible(_) | :unknown_node(_) => 3
  }
}

fn describe(reach: Reach) -> Text {
  Reach { estimate, low, high } = reach
  "{estimate} ({low.to_fixed(9)} to {high.to_fixed(9)})"
}

fn report(options: Options) {
  Options { choosing_samples, measuring_samples, confidence, seed } = options
  Console.print("{choosing_samples} and {measuring_samples} samples, {confidence}, seed {seed}")

  var town = Network.new(), rng = random.new(1)
  for node in 0..300 { town.add_node("{node}") }
  for _ in 0..900 {
    town.add_link("{rng.below(300)}", "{rng.below(300)}", rng.float() / 2.0)
  }

  for plan in [
    town.choose_starters(2, none, options),
    town.choose_starters(1, ["8", "7"], options),
  ] {
    Plan { starters, reach } = plan
    for starter in starters {
      Starter { name, gain, newly_covered } = starter
      Console.print("{name} adds {gain}, on {newly_covered} samples")
    }

    Console.print(describe(reach))
  }

  Console.print(describe(town.estimate_reach(["1", "2", "1"], options)))
}

fn main() -> u8 {
  for options in [Options {}, Options { measuring_samples: 777, confidence: 0.8, seed: -5 }] {
    report(options) catch problem { return exit_code(problem) }
  }

  0
}
