// The parts of a village that never change: its streets, and who lives where.

pub const columns = 6
pub const rows = 4
pub const corner_count = columns * rows
pub const villager_count = corner_count - 1

// Corners lie on a grid, and are numbered in reading order. Each has one house and one villager,
// apart from the corner where the pot stands.
pub type Corner = Int where 0 <= it < corner_count

pub const all_corners = List.filled_by(corner_count, corner => Corner(corner))

// How many turns a mouthful lasts, counting the turn in which it's eaten.
pub type ChewingTime = u8 where 2 <= it <= 4

pub data Village {
  neighbours: [List<Corner>; corner_count],
  chewing_times: [ChewingTime; corner_count],
  pot: Corner,
  old_woman: Corner,
} where old_woman != pot and not neighbours[old_woman].has(pot)

pub data Street { from: Corner, to: Corner }

// Returns each corner's neighbours. Every street runs both ways.
pub fn neighbours_along(streets: [Street]) -> [List<Corner>; corner_count] {
  claim run_both_ways(result)

  var neighbours = [List<Corner>(); corner_count]
  for street in streets {
    neighbours[street.from].push(street.to)
    neighbours[street.to].push(street.from)
  }

  for edit corners in neighbours { corners.sort() }
  neighbours
}

pub spec fn run_both_ways(neighbours: [List<Corner>; corner_count]) -> Bool {
  every from: Corner, to: Corner { neighbours[from].has(to) == neighbours[to].has(from) }
}

pub fn Village.has_street(self, from: Corner, to: Corner) -> Bool { @neighbours[from].has(to) }

// Corners that are walked through in order. Only claims use it, so it may be of any length.
pub spec data Route { corners: List<Corner> }

// Returns whether the route goes along streets, all the way from one corner to another.
pub spec fn Route.joins(self, village: Village, from: Corner, to: Corner) -> Bool {
  @corners.first() == from
    and @corners.last() == to
    and every i in 1..@corners.size { village.neighbours[@corners[i - 1]].has(@corners[i]) }
}

// For each corner, the fewest streets from there to the pot, or `no_route`.
pub type Distances = [Int; corner_count]

pub const no_route = corner_count  // This is longer than any route.

pub fn distances_to(pot: Corner, neighbours: [List<Corner>; corner_count]) -> Distances {
  claim result[pot] == 0 and has_no_shortcut(neighbours, result)

  var distances = [no_route; corner_count], frontier: List<Corner> = [pot]
  for distance in 0..corner_count {
    invariant every known in distances { 0 <= known < distance or known == no_route }
    invariant every corner in frontier { distances[corner] == no_route }
    invariant every from: Corner, to: Corner {
      if neighbours[from].has(to) and distances[to] > distances[from] + 1 {
        frontier.has(to) and distances[from] == distance - 1
      }
    }

    spec before = distances
    for at, corner in frontier {
      invariant every other: Corner {
        distances[other] == if frontier[..at].has(other) { distance } else { before[other] }
      }

      distances[corner] = distance
    }

    frontier = unmeasured_beside(frontier, neighbours, distances)
  }

  distances
}

// Returns the neighbours of some corners that have no distance yet.
fn unmeasured_beside(
  corners: [Corner],
  neighbours: [List<Corner>; corner_count],
  distances: Distances,
) -> List<Corner> {
  claim every next in result { distances[next] == no_route }
  claim every corner in corners {
    every next in neighbours[corner] { distances[next] != no_route or result.has(next) }
  }

  var farther = List<Corner>()
  for corner in corners {
    for next in neighbours[corner] {
      if distances[next] == no_route { farther.push_unique(next) }
    }
  }

  farther
}

pub spec fn has_no_shortcut(
  neighbours: [List<Corner>; corner_count],
  distances: Distances,
) -> Bool {
  every from: Corner, to: Corner {
    if neighbours[from].has(to) { distances[to] <= distances[from] + 1 }
  }
}

// Every route from the old woman to the pot takes at least this many streets.
pub spec fn Village.is_far(self, streets: Int) -> Bool {
  every route: Route {
    if route.joins(self, @old_woman, @pot) { route.corners.size - 1 >= streets }
  }
}

pub proof fn no_route_is_shorter(village: Village, distances: Distances) {
  require run_both_ways(village.neighbours)
  require distances[village.pot] == 0 and has_no_shortcut(village.neighbours, distances)
  claim village.is_far(distances[village.old_woman])
}

pub fn corner_at(column: Int, row: Int) -> Corner {
  require 0 <= column < columns and 0 <= row < rows

  row * columns + column
}

pub fn column_of(corner: Corner) -> Int { corner % columns }
pub fn row_of(corner: Corner) -> Int { corner / columns }

// The old woman lives in the first column, so that one has only women's names.
const names: [Str; corner_count] = [
  "Agnes", "Bram", "Cleo", "Dirk", "Elsa", "Fritz",
  "Greta", "Hans", "Ida", "Jakob", "Klara", "Lutz",
  "Mabel", "Nils", "Olga", "Piet", "Quinn", "Rosa",
  "Sadie", "Till", "Ulla", "Veit", "Wanda", "Xaver",
]

// Returns what to call whoever is at a corner, in a sentence.
pub fn Village.name(self, corner: Corner) -> Text {
  if corner == @pot { return "the pot" }
  if corner == @old_woman { "Old {names[corner]}" } else { names[corner] }
}

pub fn initial(corner: Corner) -> Str { names[corner][..1] }

// Finds the corner that a player means by an initial, a name, "pot", or what a sentence calls them,
// in either case.
pub fn Village.corner_called(self, word: Str) -> Corner? {
  if word.equals_no_case_ascii("pot") { return @pot }
  for corner in 0..corner_count {
    if word.equals_no_case_ascii(@name(corner)) { return corner }
    if corner == @pot { continue }
    if word.equals_no_case_ascii(initial(corner)) or word.equals_no_case_ascii(names[corner]) {
      return corner
    }
  }

  none
}
