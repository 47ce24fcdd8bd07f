import ./samples { at, lane, village_of }

test "a street runs both ways, and only between its ends" {
  expect lane().has_street(at('B'), at('C')) and lane().has_street(at('C'), at('B'))
  expect not lane().has_street(at('A'), at('C'))
}

test "all 24 corners are listed, in reading order" {
  expect all_corners.map(corner => Text(initial(corner))).join("") == "ABCDEFGHIJKLMNOPQRSTUVWX"
}

test "each villager's initial is their corner's letter" {
  corner = each(0..corner_count)
  expect at(initial(corner)[0]) == corner
  expect corner_at(column_of(corner), row_of(corner)) == corner
}

test "a corner is found by its initial or its name" {
  expect lane().corner_called(each("c", "C", "cleo", "CLEO")) == at('C')
  expect lane().corner_called("Pot") == at('D')
  expect lane().corner_called("p") == at('P')
}

test "nobody lives where the pot stands" {
  expect lane().corner_called(each("d", "dirk", "", "y", "cle")) is none
}

test "the old woman and the pot have names of their own" {
  expect [0, 1, 3].map(corner => lane().name(corner)) == ["Old Agnes", "Bram", "the pot"]
}

test "distances follow the shortest route" {
  ring = village_of("ABCDEF AF", pot: 'E')
  expect distances_to(ring.pot, ring.neighbours)[..7] == [2, 3, 2, 1, 0, 1, no_route]
}
