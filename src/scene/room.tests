import ../pen { xy }

fn clearest_x(choices: [F64], taken: [Disc]) -> F64 {
  clearest(choices, taken, x => [Disc { centre: xy(x, 0), radius: 5 }])
}

test "the first clear choice wins, or else the one that overlaps least" {
  wall = band(xy(0, -40), xy(0, 40), 10)
  expect clearest_x([3, 20, 90], []) == 3
  expect clearest_x([3, 20, 90], wall) == 20
  expect clearest_x([3, -12, 8], wall) == -12
}
