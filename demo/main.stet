// A library can tell three community groups about its new program. Which should they be?
import wordofmouth { Network, Reach }

// Who talks to whom, and the chance that they'd mention it.
const links: List<(Text, Text, F64)> = [
  ("Parents' association", "Primary school", 0.9),
  ("Parents' association", "Playgroup", 0.6),
  ("Parents' association", "Scouts", 0.6),
  ("Parents' association", "Swim team", 0.4),
  ("Primary school", "Parents' association", 0.7),
  ("Primary school", "Scouts", 0.5),
  ("Primary school", "Swim team", 0.5),
  ("Primary school", "Chess club", 0.3),
  ("Scouts", "Parents' association", 0.4),
  ("Scouts", "Swim team", 0.3),
  ("Scouts", "Food bank", 0.2),
  ("Senior center", "Choir", 0.7),
  ("Senior center", "Garden club", 0.8),
  ("Choir", "Theater group", 0.5),
  ("Garden club", "Farmers' market", 0.6),
  ("Chess club", "Senior center", 0.1),
  ("Food bank", "Tenants' union", 0.7),
  ("Food bank", "Farmers' market", 0.2),
  ("Tenants' union", "English class", 0.8),
  ("English class", "Job club", 0.6),
]

fn describe(reach: Reach) -> Text {
  "{reach.estimate.to_fixed(2)} groups ({reach.low.to_fixed(2)} to {reach.high.to_fixed(2)})"
}

fn main() {
  var town = Network.new()
  for (from, to, chance) in links { town.add_link(from, to, chance) }

  plan = town.choose_starters(3)
  Console.print("Of the {town.names().size} groups, tell these:")
  for starter in plan.starters {
    Console.print("  {starter.name.pad_end(22)} +{starter.gain.to_fixed(2)}")
  }

  Console.print("On average, the news reaches {describe(plan.reach)}.")

  // The obvious choice does worse, since these groups mostly talk to each other.
  busiest = town.estimate_reach(["Parents' association", "Primary school", "Scouts"])
  Console.print("Telling the three with the most links reaches {describe(busiest)}.")
}
