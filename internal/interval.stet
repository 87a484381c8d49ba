// An error range for a chance that was measured by independent trials.

// Returns the Clopper-Pearson interval, which holds the true chance at least as often as the
// confidence says. The usual normal approximation doesn't when hits are rare, as they are when a
// few starters face a large network.
pub fn for_chance(hits: Size, trials: Size, confidence: F64) -> (F64, F64) {
  require trials > 0, hits <= trials, 0.0 < confidence < 1.0

  risk = (1.0 - confidence) / 2.0
  (lowest_chance(hits, trials, risk), 1.0 - lowest_chance(trials - hits, trials, risk))
}

// Returns the fewest hits for which the low end of the range comes to this chance, which is more
// than 0. It's one more than the trials if none are enough.
pub fn hits_to_show(chance: F64, trials: Size, confidence: F64) -> Int {
  claim 1 <= result <= trials + 1

  risk = (1.0 - confidence) / 2.0
  var too_few = 0, enough = trials + 1
  while enough - too_few > 1 {
    decreases enough - too_few

    // This is the test that `lowest_chance` makes at each halving. Finding each low end in full
    // would take longer than all the sampling in a small network.
    hits = (too_few + enough) / 2
    if chance < F64(hits) / F64(trials) and upper_tail(hits, trials, chance) < risk {
      enough = hits
    } else {
      too_few = hits
    }
  }

  enough
}

// Returns the chance below which this many hits, or more, would come less often than `risk`.
fn lowest_chance(hits: Size, trials: Size, risk: F64) -> F64 {
  require hits <= trials

  var low = 0.0, high = F64(hits) / F64(trials)

  // The answer can be as small as 2^-110, so this leaves enough halvings for all of its digits.
  for _ in 0..170 {
    middle = (low + high) / 2.0
    if not low < middle < high { break }
    if upper_tail(hits, trials, middle) < risk { low = middle } else { high = middle }
  }

  low
}

// Returns the probability of at least this many hits. The chance has to be below hits / trials, so
// that the terms shrink and the sum can stop once they no longer count.
fn upper_tail(hits: Size, trials: Size, chance: F64) -> F64 {
  require hits <= trials

  misses = trials - hits
  ln_ways = ln_factorial(trials) - ln_factorial(hits) - ln_factorial(misses)
  var term = (ln_ways + F64(hits) * chance.ln() + F64(misses) * (-chance).log1p()).exp()
  var sum = term
  odds = chance / (1.0 - chance)
  for count in hits..trials {
    term *= odds * F64(trials - count) / F64(count + 1)
    if sum + term == sum { break }
    sum += term
  }

  sum
}

fn ln_factorial(n: Size) -> F64 { F64(n + 1).ln_gamma() }
