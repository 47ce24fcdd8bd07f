// Small villages that are drawn by hand, for the tests of every module.
import ./village { ChewingTime, Corner, Street, Village, corner_count }

pub fn at(letter: u8) -> Corner { letter - 'A' }

// Each word of `roads` is a run of corners, so "ABC BH" has the streets A-B, B-C and B-H. The old
// woman lives at A.
pub fn village_of(roads: Str, pot: u8, chewing_time: ChewingTime = 2) -> Village {
  var streets = List<Street>()
  for road in roads.words() {
    for i in 1..road.size {
      streets.push(Street { from: at(road[i - 1]), to: at(road[i]) })
    }
  }

  Village {
    neighbours: village.neighbours_along(streets),
    chewing_times: [chewing_time; corner_count],
    pot: at(pot),
    old_woman: at('A'),
  }
}

// A-B-C-pot
pub fn lane() -> Village { village_of("ABCD", pot: 'D') }
