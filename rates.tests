// Works the chance out one run at a time, as draws from an urn.
fn plain_chance_of_streak(passes: Int, failures: Int, streak: Int) -> F64 {
  var chance = 1.0
  for i in 0..streak {
    chance *= (F64(failures + i) + 0.25) / F64(passes + failures + i + 5)
  }

  chance
}

test "the chance of a streak matches a plain product" (passes: u16, failures: u16, streak: u8) {
  expected = plain_chance_of_streak(passes, failures, streak)
  actual = chance_of_streak(Tally { passes, failures }, streak)
  expect (actual - expected).abs() <= expected * 1e-8 + 1e-300
}

test "a longer streak is never less of a breakage" (
  passes: u16,
  failures: u16,
  here: u8,
  nearby: u8,
) {
  background = Tally { passes, failures }
  expect not is_breakage(background, Streak { here, nearby }, Policy {})
    or is_breakage(background, Streak { here: Int(here) + 1, nearby }, Policy {})
}

test "the chances stay in range for a huge history" {
  background = Tally { passes: each(0, 100_000_000), failures: each(0, 100_000_000) }
  expect 0.0 < failure_rate(background) < 1.0
  streak = Streak { here: each(0, 1, 100_000_000), nearby: each(0, 100_000_000) }
  expect 0.049 < chance_broken(background, streak, Policy {}) <= 1.0
}
