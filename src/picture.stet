// Draws tiles for a terminal.
import ./field { order }
import ./plane { Point, tile_count }

// The bit of each dot in a Braille character, by row and column.
const dot_bits: [[u8; 2]; 4] = [[0x01, 0x08], [0x02, 0x10], [0x04, 0x20], [0x40, 0x80]]

const map_columns = (order + 1) / 2

// Returns the whole mosaic, with a dot at each of these points.
pub fn map(points: [Point]) -> Text {
  var is_marked = List.filled(tile_count, false)
  for point in points { is_marked[point.index()] = true }
  rows = dots(order, order, (x, y) => is_marked[Point { x, y }.index()])
  rule = "─".repeat(map_columns)
  "{rule}\n{rows}\n{rule}"
}

// Returns one row with a column of dots for each item, which is tall if the item is true.
pub fn strip(is_tall: [Bool]) -> Text { dots(is_tall.size, 4, (x, y) => y == 3 or is_tall[x]) }

fn dots(width: Size, height: Size, has_dot: fn(Int, Int) -> Bool) -> Text {
  var text = ""
  for top in 0..height by 4 {
    if top > 0 { text.push('\n') }
    for left in 0..width by 2 {
      var bits = u8(0)
      for y in top..min(top + 4, height) {
        for x in left..min(left + 2, width) {
          if has_dot(x, y) { bits |= dot_bits[y - top][x - left] }
        }
      }

      text.push_char(Char.of(0x2800 + u32(bits)) else panic("it's in the Braille block"))
    }
  }

  text
}

expect strip([false, false, true, false, false, true, true]) == "⣀⣇⣸⡇"

test "a map fits in 80 columns, and has its corners in the right places" {
  text = map([Point { x: 0, y: 0 }, Point { x: 156, y: 3 }, Point { x: 1, y: 156 }])
  rows = text.lines()
  expect rows.size == 42 and rows.all(row => row.char_count() == 79)
  expect rows[1].starts_with("⠁") and rows[1].ends_with("⡀") and rows[40].starts_with("⠈")
}
