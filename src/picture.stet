// Draws tiles for a terminal.
import ./field { order }
import ./plane { Point, tile_count }
import ./vandal { chalk, paint_count }

// The bit of each dot in a Braille character, by row and column.
const dot_bits: [[u8; 2]; 4] = [[0x01, 0x08], [0x02, 0x10], [0x04, 0x20], [0x40, 0x80]]

const map_columns = (order + 1) / 2

// Numbers in a terminal's table of 256 colours. The stones are dull, so that damage stands out.
const stone_colours: [u8; 12] = [17, 18, 23, 24, 25, 30, 31, 60, 66, 67, 95, 137]
const paint_colours: [u8; paint_count] = [196, 208, 226, 46, 201]
const chalk_colour: u8 = 231
const no_colour: u8 = 16

// Returns the tiles in colour, two to a character. It takes every `stride`th tile each way.
pub fn coloured(tiles: [u8], stride: Size) -> Text {
  require stride >= 1

  var rows = List<Text>()
  for y in 0..order by 2 * stride {
    var row = ""
    for x in 0..order by stride {
      row.add("\u{1b}[38;5;{colour(tiles[Point { x, y }.index()])}")
      if y + stride < order {
        row.add(";48;5;{colour(tiles[Point { x, y: y + stride }.index()])}")
      }

      row.add("m▀")
    }

    rows.push("{row}\u{1b}[0m")
  }

  rows.join("\n")
}

// Returns a picture with no colours, which has a dot for each tile that isn't a stone.
pub fn plain(tiles: [u8]) -> Text {
  map(plane.points_where(point => not is_stone(tiles[point.index()])))
}

fn is_stone(tile: u8) -> Bool { tile < chalk - paint_count }

fn colour(tile: u8) -> u8 {
  if is_stone(tile) { return stone_colours[tile % stone_colours.size] }
  if tile < chalk { return paint_colours[chalk - 1 - tile] }
  if tile == chalk { chalk_colour } else { no_colour }
}

// Returns the whole mosaic, with a dot at each of these points.
pub fn map(points: [Point]) -> Text {
  var is_marked = List.filled(tile_count, false)
  for point in points { is_marked[point.index()] = true }
  rows = dots(order, order, (x, y) => is_marked[Point { x, y }.index()])
  rule = "─".repeat(map_columns)
  "{rule}\n{rows}\n{rule}"
}

// Returns one row with a column of dots for each item, which is tall if the item is true.
pub fn strip(is_tall: [Bool]) -> Text { dots(is_tall.size, 4, (x, y) => y == 3 or is_tall[x]) }

fn dots(width: Size, height: Size, has_dot: fn(Int, Int) -> Bool) -> Text {
  var text = ""
  for top in 0..height by 4 {
    if top > 0 { text.push('\n') }
    for left in 0..width by 2 {
      var bits = u8(0)
      for y in top..min(top + 4, height) {
        for x in left..min(left + 2, width) {
          if has_dot(x, y) { bits |= dot_bits[y - top][x - left] }
        }
      }

      text.push_char(Char.of(0x2800 + u32(bits)) else panic("it's in the Braille block"))
    }
  }

  text
}

expect strip([false, false, true, false, false, true, true]) == "⣀⣇⣸⡇"

test "a map fits in 80 columns, and has its corners in the right places" {
  text = map([Point { x: 0, y: 0 }, Point { x: 156, y: 3 }, Point { x: 1, y: 156 }])
  rows = text.lines()
  expect rows.size == 42 and rows.all(row => row.char_count() == 79)
  expect rows[1].starts_with("⠁") and rows[1].ends_with("⡀") and rows[40].starts_with("⠈")
}

test "colours go two to a character, and the last row has only its upper half" {
  var tiles = List.filled(tile_count, u8(0))
  (tiles[0], tiles[157], tiles[314], tiles[156 * 157]) = (156, 155, 200, 1)
  full = coloured(tiles, 1)
  expect full.starts_with("\u{1b}[38;5;231;48;5;196m▀\u{1b}[38;5;17;48;5;17m▀")
  expect full.lines().size == 79 and full.lines()[78].starts_with("\u{1b}[38;5;18m▀")
  expect full.lines().all(row => row.count("▀") == 157 and row.ends_with("\u{1b}[0m"))

  half = coloured(tiles, 2)
  expect half.starts_with("\u{1b}[38;5;231;48;5;16m▀")
  expect half.lines().size == 40 and half.lines().all(row => row.count("▀") == 79)
}
