fn is_about(range: (F64, F64), low: F64, high: F64) -> Bool {
  (range.0 - low).abs() < 1e-11 and (range.1 - high).abs() < 1e-11
}

// These were worked out from the definition, with 50-digit decimals.
expect is_about(for_chance(5, 10, 0.95), 0.187086028447, 0.812913971553)
expect is_about(for_chance(1, 20, 0.99), 0.000250595687, 0.317141734757)
expect is_about(for_chance(81, 263, 0.95), 0.252736745585, 0.367621922601)
expect is_about(for_chance(3, 100_000, 0.95), 0.000006186764, 0.000087670203)
expect is_about(for_chance(40_000, 100_000, 0.9), 0.397448969187, 0.402555315435)

test "no hits, or no misses, still leave some doubt" {
  edge = F64(0.025).pow(1.0 / 50.0)
  expect is_about(for_chance(0, 50, 0.95), 0.0, 1.0 - edge)
  expect is_about(for_chance(50, 50, 0.95), edge, 1.0)
}

test "billions of trials give the normal approximation" {
  margin = 1.959963985 * (0.25 / 4e9).sqrt()
  (low, high) = for_chance(2_000_000_000, 4_000_000_000, 0.95)
  expect (0.5 - margin - low).abs() < 1e-9 and (0.5 + margin - high).abs() < 1e-9
}

test "the range holds the measured share" (hits: u16, misses: u16) {
  trials = Int(hits) + Int(misses)
  if trials == 0 { return }
  (low, high) = for_chance(hits, trials, each(1e-300, 0.5, 0.95, 1.0 - F64.epsilon() / 2.0))
  expect 0.0 <= low <= F64(hits) / F64(trials) <= high <= 1.0
}

// Returns the probability of each number of hits, by adding one trial at a time.
fn binomial(trials: Size, chance: F64) -> List<F64> {
  var shares: List<F64> = [1.0]
  for _ in 0..trials {
    shares.push(0.0)
    for hits in reverse 1..shares.size {
      shares[hits] = shares[hits] * (1.0 - chance) + shares[hits - 1] * chance
    }

    shares[0] *= 1.0 - chance
  }

  shares
}

test "the range holds the true chance at least as often as the confidence says" {
  trials = each(1, 7, 40)
  confidence = each(0.5, 0.95, 0.999)
  ranges = List.filled_by(trials + 1, hits => for_chance(hits, trials, confidence))
  for step in 0..=200 {
    chance = F64(step) / 200.0
    var held = 0.0
    for hits, share in binomial(trials, chance) {
      if ranges[hits].0 <= chance <= ranges[hits].1 { held += share }
    }

    expect held >= confidence
  }
}

// A grid of chances can step over the worst ones, which are just outside the end of some range.
test "at each end of a range, the risk is half of what the confidence allows" {
  trials = each(1, 2, 13, 150)
  confidence = each(0.01, 0.95, 0.999_999)
  risk = (1.0 - confidence) / 2.0
  for hits in 0..=trials {
    (low, high) = for_chance(hits, trials, confidence)
    if hits > 0 {
      expect is_near(total(binomial(trials, low)[hits..]), risk, 1e-7)
    }

    if hits < trials {
      expect is_near(total(binomial(trials, high)[..=hits]), risk, 1e-7)
    }
  }
}

// This is what a few starters in a large network get. The limits are from the Poisson distribution.
test "rare hits among the most trials allowed still give the right range" {
  trials = 1 << 32
  (hits, fewest, most) =
    each((0, 0.0, 3.688_879), (1, 0.025_317_8, 5.571_643), (10, 4.795_389, 18.390_356))

  (low, high) = for_chance(hits, trials, 0.95)
  expect is_near(low * F64(trials), fewest, 1e-4) and is_near(high * F64(trials), most, 1e-4)
}

test "the hits that show a chance are the fewest whose low end comes to it" (
  share: u16,
  more: u16,
) {
  trials = each(1, 2, 3, 100, Int(more) + 1)
  chance = (F64(share) + 0.7) / 65_536.0
  confidence = each(1e-300, 0.5, 0.95, 1.0 - F64.epsilon() / 2.0)
  hits = hits_to_show(chance, trials, confidence)
  expect hits > trials or for_chance(hits, trials, confidence).0 >= chance
  expect for_chance(hits - 1, trials, confidence).0 < chance
}

test "more hits never lower the low end, so any more show that chance too" {
  (trials, confidence) = (each(1, 7, 1000), each(1e-300, 0.5, 0.95, 1.0 - F64.epsilon() / 2.0))
  expect List.filled_by(trials + 1, hits => for_chance(hits, trials, confidence).0).is_sorted()
}

fn is_near(found: F64, expected: F64, share: F64) -> Bool {
  (found - expected).abs() <= share * expected
}

fn total(shares: [F64]) -> F64 {
  var sum = 0.0
  for share in shares { sum += share }
  sum
}
