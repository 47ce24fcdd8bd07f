test "houses stand in rows of six in reading order, as on the text map" {
  corner = each(0..24)
  expect (spot(corner) - spot(0) - xy(F64(corner % 6), F64(corner / 6)).scale(150)).length() < 15
}
