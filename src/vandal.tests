fn bare_tiles() -> List<u8> { List.filled(tile_count, u8(0)) }

test "a scratch leaves a thin trail of chalk" (seed: u32) {
  var tiles = bare_tiles(), rng = random.new(seed)
  scratch(edit tiles, edit rng)
  expect tiles.all(tile => tile == 0 or tile == chalk)
  expect 1 <= tiles.count(tile => tile == chalk) <= 600
}

test "a splash covers its circle, and stays within twice its radius" (
  centre: Point,
  radius: Radius,
  seed: u32,
) {
  var tiles = bare_tiles(), rng = random.new(seed)
  splash(edit tiles, edit rng, centre, radius)
  paint = tiles[centre.index()]
  expect 151 <= paint <= 155
  for index, tile in tiles {
    squared_distance = (index % 157 - centre.x).pow(2) + (index / 157 - centre.y).pow(2)
    if squared_distance <= radius * radius { expect tile == paint }
    if squared_distance > 4 * radius * radius { expect tile == 0 }
  }
}

test "repainting changes exactly its share of the tiles" (percent: Percent, value: u8, seed: u32) {
  var tiles = List.filled(tile_count, value), rng = random.new(seed)
  repaint(edit tiles, edit rng, percent)
  expect tiles.count(tile => tile != value) == 24_649 * percent / 100
  expect tiles.all(tile => tile == value or tile < order)
}

test "forging copies exactly its share of the tiles, each to its own place" (
  percent: Percent,
  seed: u32,
) {
  var tiles = bare_tiles(), rng = random.new(seed)
  forgery = List.filled_by(tile_count, index => u8(1 + index % 251))
  forge(edit tiles, edit rng, percent, forgery)
  expect tiles.count(tile => tile != 0) == 24_649 * percent / 100
  for index, tile in tiles { expect tile == 0 or tile == forgery[index] }
}

test "a random point can be in any row and any column" {
  var rng = random.new(1)
  points = List.filled_by(3000, _ => random_point(edit rng))
  expect Set.of(points.map(point => point.x)).size == 157
  expect Set.of(points.map(point => point.y)).size == 157
  expect Set.of(points).size > 2500
}
