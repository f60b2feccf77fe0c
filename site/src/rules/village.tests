test "a seed always lays out the same village, and the next seed another" (seed: u32) {
  expect Village(seed) == Village(seed)
  expect Village(seed).houses != Village(Int(seed) + 1).houses
}

test "every village has eaves for thousands of icicles" (seed: u32) {
  expect Village(seed).houses.sum(house => house.eaves().size) >= 2000
}

expect Village(3496739199).houses.sum(house => house.eaves().size) >= 2000

test "every house stands on a street, clear of the others" (seed: u32) {
  village = Village(seed)
  for house in village.houses {
    for side in [-house.reach(), house.reach()] {
      expect village.floor_below(Cell.near(house.x + side, house.ground - 1)) == house.ground
    }

    level = village.houses.filter(other => other != house and other.ground == house.ground)
    expect level.all(other => (other.x - house.x).abs() > other.reach() + house.reach())
  }
}

test "wherever a pan is let go, it ends up on a street" (seed: u32, cell: Cell) {
  village = Village(seed)
  spot = village.nearest_spot(cell)
  expect village.streets.any(street => street.y == spot.y and street.left < spot.x < street.right)
}
