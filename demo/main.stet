// A library can tell three community groups about its new program, and two more next month. Which
// should they be? And how many visits would it take for 1,600 people to hear?
import wordofmouth { Network, Reach, Starter }

// How many people each group has. The newspaper has none of its own, and only passes news on.
const sizes: List<(Text, Int)> = [
  ("Parents' association", 80),
  ("Primary school", 600),
  ("Playgroup", 30),
  ("Scouts", 50),
  ("Swim team", 40),
  ("Chess club", 6),
  ("Food bank", 150),
  ("Senior center", 200),
  ("Choir", 30),
  ("Garden club", 25),
  ("Theater group", 20),
  ("Farmers' market", 300),
  ("Tenants' union", 120),
  ("English class", 15),
  ("Job club", 12),
  ("Newspaper", 0),
]

// Who talks to whom, and the chance that they'd mention it.
const links: List<(Text, Text, F64)> = [
  ("Parents' association", "Primary school", 0.9),
  ("Parents' association", "Playgroup", 0.6),
  ("Parents' association", "Scouts", 0.6),
  ("Parents' association", "Swim team", 0.4),
  ("Primary school", "Parents' association", 0.7),
  ("Primary school", "Scouts", 0.5),
  ("Primary school", "Swim team", 0.5),
  ("Primary school", "Chess club", 0.3),
  ("Scouts", "Parents' association", 0.4),
  ("Scouts", "Swim team", 0.3),
  ("Scouts", "Food bank", 0.2),
  ("Senior center", "Choir", 0.7),
  ("Senior center", "Garden club", 0.8),
  ("Choir", "Theater group", 0.5),
  ("Garden club", "Farmers' market", 0.6),
  ("Chess club", "Senior center", 0.1),
  ("Food bank", "Tenants' union", 0.7),
  ("Food bank", "Farmers' market", 0.2),
  ("Tenants' union", "English class", 0.8),
  ("English class", "Job club", 0.6),
  ("Newspaper", "Farmers' market", 0.7),
  ("Newspaper", "Tenants' union", 0.5),
  ("Newspaper", "Theater group", 0.5),
]

fn describe(reach: Reach) -> Text {
  "{reach.estimate.to_fixed(0)} people ({reach.low.to_fixed(0)} to {reach.high.to_fixed(0)})"
}

fn print_starters(starters: [Starter]) {
  for starter in starters {
    Console.print("  {starter.name.pad_end(22)} +{starter.gain.to_fixed(0)}")
  }
}

fn main() {
  var town = Network.new()
  for (from, to, chance) in links { town.add_link(from, to, chance) }
  for (name, size) in sizes { town.set_size(name, size) }

  first = town.choose_starters(3)
  Console.print("Of the {town.names().size} groups, tell these:")
  print_starters(first.starters)
  Console.print("On average, the news reaches {describe(first.reach)}.")

  // The obvious choice does worse, since these groups mostly talk to each other.
  busiest = town.estimate_reach(["Parents' association", "Primary school", "Scouts"])
  Console.print("Telling the three with the most links reaches {describe(busiest)}.")

  told = first.starters.map(starter => starter.name)
  second = town.choose_round(2, told)
  Console.print("In the second round, tell these:")
  print_starters(second.starters)
  Console.print("The first round reaches {describe(second.reach.told)} by itself.")
  Console.print("The second adds {describe(second.reach.added)}.")
  Console.print("Together they reach {describe(second.reach.total)}.")

  // These groups have 130 people, but most of them would have heard from the school anyway.
  nearby = town.estimate_round(["Parents' association", "Scouts"], told)
  Console.print("Telling the parents and the scouts instead adds {describe(nearby.added)}.")

  for limit in [4, 10] {
    plan = town.choose_for_goal(1600, limit)
    Console.print("For a goal of 1600 people in at most {limit} visits, tell these:")
    print_starters(plan.starters)
    verdict = if plan.is_met { "meets the goal" } else { "falls short" }
    Console.print("That reaches {describe(plan.reach.total)}, and {verdict}.")
  }
}
