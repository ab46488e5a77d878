// Ways to deface a mosaic's tiles. Strokes and blots stop at its edges, and don't wrap around.
import math { tau }
import random
import ./field { Element, order }
import ./plane { Point, tile_count }

// Scratches leave the highest value, and splashes one of those just below it. The restorer treats
// these like any other values.
pub const chalk: Element = order - 1
pub const paint_count = 5

pub type Percent = Int where 0 <= it <= 100
pub type Radius = Int where 1 <= it <= order

pub fn random_point(edit rng: random.Rng) -> Point {
  Point { x: rng.below(order), y: rng.below(order) }
}

// Drags a nail along a slightly curved path.
pub fn scratch(edit tiles: [u8], edit rng: random.Rng) {
  middle = random_point(edit rng)
  heading = tau * rng.float()
  bend = 0.01 * (rng.float() - 0.5)
  reach = rng.between(order / 5, order / 2)
  for step in -reach..=reach {
    along = F64(step)
    aside = bend * along * along
    x = F64(middle.x) + along * heading.cos() - aside * heading.sin()
    y = F64(middle.y) + along * heading.sin() + aside * heading.cos()
    dab(edit tiles, x, y, 1.2, chalk)
  }
}

// Throws one colour of paint, which lands as a blot with tapering streaks around it.
pub fn splash(edit tiles: [u8], edit rng: random.Rng, centre: Point, radius: Radius) {
  paint = chalk - rng.between(1, paint_count)
  size = F64(radius)
  dab(edit tiles, F64(centre.x), F64(centre.y), size, paint)
  for _ in 0..rng.between(9, 14) {
    heading = tau * rng.float()
    reach = size * (0.3 + 0.7 * rng.float())
    for step in 0..=12 {
      progress = F64(step) / 12.0
      distance = 0.8 * size + reach * progress
      x = F64(centre.x) + distance * heading.cos()
      y = F64(centre.y) + distance * heading.sin()

      // A streak ends in a drop.
      width = if step == 12 { 0.13 } else { 0.28 - 0.25 * progress }
      dab(edit tiles, x, y, size * width, paint)
    }
  }
}

// Gives this share of the tiles, chosen at random, another value.
pub fn repaint(edit tiles: [u8], edit rng: random.Rng, percent: Percent) {
  for index in choose_tiles(edit rng, percent) {
    tiles[index] = u8((Int(tiles[index]) + rng.between(1, order - 1)) % order)
  }
}

// Replaces this share of the tiles, chosen at random, with those of another mosaic. Unlike other
// damage, these agree with each other, so enough of them will win a vote.
pub fn forge(edit tiles: [u8], edit rng: random.Rng, percent: Percent, forgery: [u8]) {
  for index in choose_tiles(edit rng, percent) { tiles[index] = forgery[index] }
}

fn choose_tiles(edit rng: random.Rng, percent: Percent) -> List<Int> {
  rng.sample(List.filled_by(tile_count, index => index), tile_count * percent / 100)
}

// Paints each tile within a circle, which may be partly or wholly off the mosaic.
fn dab(edit tiles: [u8], x: F64, y: F64, radius: F64, paint: Element) {
  for row in nearest_tile(y - radius)..=nearest_tile(y + radius) {
    for column in nearest_tile(x - radius)..=nearest_tile(x + radius) {
      if (F64(column) - x).powi(2) + (F64(row) - y).powi(2) <= radius * radius {
        tiles[Point { x: column, y: row }.index()] = u8(paint)
      }
    }
  }
}

fn nearest_tile(coordinate: F64) -> Element { coordinate.round().to_int_clamped(0, order - 1) }
