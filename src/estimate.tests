// These figures were worked out apart from this code, from the textbook formulas.

test "50 and 40 herds with 30 shared make 66, of which 6 were missed" {
  // 51 * 41 / 31 - 1 is 66.45, and its interval is from 62.3 to 78.3.
  expect estimate(Tally { shared: 30, front_only: 20, rear_only: 10 }, 7) == Estimate {
    herds: 66,
    missed: 6,
    range: Range { low: 62, high: 79 },
    front_rate: 75,
    rear_rate: 60,
  }
}

test "the estimate and the rates are rounded to the nearest" {
  // 11 * 10 / 8 - 1 is 12.75, and its interval is from 12.1 to 17.9.
  expect estimate(Tally { shared: 7, front_only: 3, rear_only: 2 }, 7) == Estimate {
    herds: 13,
    missed: 1,
    range: Range { low: 12, high: 18 },
    front_rate: 78,
    rear_rate: 70,
  }
}

test "a half rounds up, in the estimate and in the rates" {
  // 10 * 10 / 8 - 1 is 11.5, and 10 * 14 / 8 - 1 is 16.5.
  expect estimate(Tally { shared: 7, front_only: 2, rear_only: 2 }, 7)?.herds == 12
  expect estimate(Tally { shared: 7, front_only: 2, rear_only: 6 }, 7)?.herds == 17

  // 5 of 8 is 62.5%, and 5 of 40 is 12.5%.
  found = estimate(Tally { shared: 5, front_only: 35, rear_only: 3 }, 5)
  expect found?.front_rate == 63 and found?.rear_rate == 13
}

test "a small overlap gives a wide range" {
  expect estimate(Tally { shared: 3, front_only: 40, rear_only: 50 }, 3)?.range
    == Range { low: 295, high: 1_329 }
}

test "too few shared sightings give no estimate" {
  expect estimate(Tally { shared: each(0, 6), front_only: each(0, 50), rear_only: 9 }, 7) is none
}

test "if one observer saw all that the other did, none were missed and there's no range" {
  expect estimate(Tally { shared: 8, front_only: 2 }, 7)
    == Estimate { herds: 10, missed: 0, range: none, front_rate: 100, rear_rate: 80 }
}
