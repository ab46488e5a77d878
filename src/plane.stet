// The plane over the field. It has a tile at each point, and its lines wrap around at the edges.
import ./field { Element, order }

pub const tile_count = order * order

// The top left corner is (0, 0).
pub data Point { x: Element, y: Element }

Point is Shown {
  fn text(self) -> Text { "({@x}, {@y})" }
}

// Returns the place of this point's tile, when the tiles are listed row by row.
pub fn Point.index(self) -> Size { @y * order + @x }

pub fn point_at(index: Size) -> Point {
  require index < tile_count

  claim result.index() == index

  Point { x: index % order, y: index / order }
}

pub fn points_where(is_wanted: fn(Point) -> Bool) -> List<Point> {
  List.filled_by(tile_count, index => point_at(index)).filter(is_wanted)
}

// Returns the points at which two mosaics have different tiles.
pub fn differences(before: [u8], after: [u8]) -> List<Point> {
  require before.size == tile_count, after.size == tile_count

  points_where(point => before[point.index()] != after[point.index()])
}

// Every point is on a line of each slope. The slope `order` stands for a vertical line.
pub const slope_count = order + 1

pub type Slope = Int where 0 <= it < slope_count
pub data Line { start: Point, slope: Slope }

// Returns how far one step along the line goes, to the right and down.
pub fn Line.step(self) -> (Element, Element) {
  if @slope == order { (0, 1) } else { (1, @slope) }
}

// Returns the point that's this many steps from the start.
pub fn Line.point(self, steps: Element) -> Point {
  (right, down) = @step()
  Point { x: (@start.x + steps * right) % order, y: (@start.y + steps * down) % order }
}

// Different lines from one start share no other tile, and no line comes to a tile twice. Nothing
// calls this, but README.md's promise about a query's lines rests on it.
pub proof fn lines_only_meet_at_start(a: Line, a_steps: Element, b: Line, b_steps: Element) {
  require a.start == b.start, a_steps != 0

  claim (a.point(a_steps).index() == b.point(b_steps).index())
    == (a.slope == b.slope and a_steps == b_steps)

  field.no_zero_divisors(a_steps, a.slope - b.slope)
}

test "the lines through a point cover each other point once" (start: Point) {
  var visits = List.filled(tile_count, 0)
  for slope in 0..slope_count {
    for steps in 1..order { visits[Line { start, slope }.point(steps).index()] += 1 }
  }

  for index, count in visits { expect count == Int(index != start.index()) }
}
