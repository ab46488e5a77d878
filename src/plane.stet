// The plane over the field. It has a tile at each point, and its lines wrap around at the edges.
import ./field { Element, order }

pub const tile_count = order * order

// The top left corner is (0, 0).
pub data Point { x: Element, y: Element }

Point is Shown {
  fn text(self) -> Text { "({@x}, {@y})" }
}

// Returns the place of this point's tile, when the tiles are listed row by row.
pub fn Point.index(self) -> Size { @y * order + @x }
