import ../builder
import ../comic { solved_panel }
import ../readback
import ../samples

test "the street from Klara to the pot shows when she can win by it" {
  expect readback.street_from_pot(solved_panel(1, 8), builder.build(1).pot, samples.at('K')) > 50
}
