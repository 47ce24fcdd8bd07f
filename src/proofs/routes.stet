// Lemmas for the search in `has_open_route`: it follows only open routes, and it misses none.
part of rules

// The corner isn't next to the pot, and all of its unburied neighbours have been reached.
spec fn is_searched(
  village: Village,
  houses: Houses,
  is_reached: [Bool; corner_count],
  corner: Corner,
) -> Bool {
  every next in village.neighbours[corner] {
    next != village.pot and (is_reached[next] or houses[next].is_buried)
  }
}

proof fn route_starts(village: Village, houses: Houses, from: Corner) {
  require not houses[from].is_buried
  claim can_reach(village, houses, from, from)

  route = Route { corners: [from] }
  prove route.joins(village, from, from) and is_open(houses, route)
}

proof fn route_goes_on(village: Village, houses: Houses, from: Corner, last: Corner, next: Corner) {
  require can_reach(village, houses, from, last)
  require village.neighbours[last].has(next) and not houses[next].is_buried
  claim can_reach(village, houses, from, next)

  prove every route: Route {
    if route.joins(village, from, last) and is_open(houses, route) {
      can_reach(village, houses, from, next)
    }
  } by {
    longer = Route { corners: route.corners + [next] }
    prove longer.joins(village, from, next) and is_open(houses, longer)
  }
}

proof fn no_route_leaves(
  village: Village,
  houses: Houses,
  is_reached: [Bool; corner_count],
  from: Corner,
) {
  require is_reached[from]
  require every seen: Corner {
    if is_reached[seen] { is_searched(village, houses, is_reached, seen) }
  }

  claim not can_reach_pot(village, houses, from)

  // An open route starts among the reached corners, and no street takes it out of them.
  prove every route: Route, last: Corner {
    if route.joins(village, from, last) and is_open(houses, route) { is_reached[last] }
  } by {
    prove every i in 0..route.corners.size { is_reached[route.corners[i]] }
  }
}
