import ../pen { xy }

fn best_x(choices: [F64], taken: [Disc]) -> F64 {
  best(choices, taken, x => [Disc { centre: xy(x, 0), radius: 5 }])
}

test "the first clear choice wins, or else the one that overlaps least" {
  wall = band(xy(0, -40), xy(0, 40), 10)
  expect best_x([3, 20, 90], []) == 3
  expect best_x([3, 20, 90], wall) == 20
  expect best_x([3, -12, 8], wall) == -12
}
