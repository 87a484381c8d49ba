// Tests of goals and ties that have to hold for 200 seeds at the default sample counts. That's too
// slow unless it's optimized, so this is a program, which test/many_seeds.sh builds and runs.
import wordofmouth { GoalPlan, Options }
import ../helpers { beside_a_city, names_in, network_of, ring_and_hermit, school_town, unlinked }

const seeds = 200

data Unexpected { what: Text }

fn check(holds: Bool, what: Str) {
  if not holds { fail Unexpected { what } }
}

fn check_met(plan: GoalPlan, expected: [Text], options: Options) {
  names = names_in(plan.starters)
  check(plan.is_met and names == expected, "expected {expected} with {options}, and got {plan}")
}

fn check_certain_groups() {
  town = school_town()
  for confidence in [0.5, 0.95, 0.99] {
    for seed in 0..seeds {
      options = Options { confidence, seed }
      check_met(town.choose_for_goal(450, 3, ["School", "Scouts"], none, options), [], options)
      check_met(town.choose_for_goal(80, 3, ["Choir", "Scouts"], none, options), [], options)
      check_met(town.choose_for_goal(50, 3, [], ["Scouts"], options), ["Scouts"], options)
      check_met(town.choose_for_goal(400, 3, [], none, options), ["School"], options)
    }
  }
}

fn check_certain_links() {
  ring = ring_and_hermit()
  for seed in 0..seeds {
    options = Options { seed }
    check_met(ring.choose_for_goal(3, 4, [], none, options), ["A"], options)
    check_met(ring.choose_for_goal(4, 4, [], none, options), ["A", "D"], options)
    check_met(ring.choose_for_goal(4, 4, ["A", "B"], none, options), ["D"], options)
  }
}

fn check_a_thousand_people() {
  network = unlinked(1000)
  var exact = 0
  for seed in 0..seeds {
    plan = network.choose_for_goal(100, limit: 1000, options: Options { seed })
    check(plan.is_met and plan.starters.size <= 100, "100 of 1,000 with seed {seed}")
    if plan.starters.size == 100 { exact += 1 }
  }

  check(exact >= 190, "only {exact} plans have just 100 starters")
}

fn check_a_goal_out_of_reach() {
  network = network_of([], [("A", 5), ("Rest", 1_000_000)])
  var met = 0
  for seed in 0..seeds {
    if network.choose_for_goal(10, 5, [], ["A"], Options { seed }).is_met { met += 1 }
  }

  check(met <= 10, "5 people meet a goal of 10 for {met} seeds")
}

fn check_ties_beside_a_city() {
  network = beside_a_city(8_000_000)
  for seed in 0..seeds {
    plan = network.choose_round(3, told: ["City"], options: Options { seed })
    names = names_in(plan.starters)
    check(names.sorted() == ["Chess club", "Choir", "Scouts"], "{names} with seed {seed}")
  }
}

fn main() {
  check_certain_groups()
  check_certain_links()
  check_a_thousand_people()
  check_a_goal_out_of_reach()
  check_ties_beside_a_city()
}
