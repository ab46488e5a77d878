// The passes of the `restore` command. Each makes a query for every tile, and keeps the answers.
import parallel
import random
import ./field { Element }
import ./plane { Point, tile_count }
import ./polynomial { item }
import ./queries
import ./reed_muller { Degree, has_degree }
import ./voting { Inspection, LineCount, is_mostly_intact, is_survey, is_taken_from }
import ./wholeness { is_polynomial }

pub const max_passes = 20

pub type PassCount = Int where 1 <= it <= max_passes

// All that decides a restoration, apart from the tiles.
pub data Plan { degree: Degree, lines: LineCount, pass_limit: PassCount, seed: Int }

// The tiles that a pass left, how many of them it changed, and how many had no majority.
pub data Pass { tiles: List<u8>, changed_count: Size, undecided_count: Size }

// The tiles as the last pass left them, and the points where they differ from those that were
// found.
pub data Restoration {
  passes: List<Pass>,
  tiles: List<u8>,
  changed_points: List<Point>,
  is_whole: Bool,
}

// Whether the result is a whole mosaic that's all one value, as chalk or paint would leave it. At
// degree 0 every whole mosaic is like that, so it doesn't count.
pub fn Restoration.is_won_by_colour(self, degree: Degree) -> Bool {
  degree > 0 and @is_whole and @tiles.all(tile => tile == @tiles[0])
}

// Whether a tile has the value that more than half of its lines vote for, or else is as it was.
spec fn follows_vote(inspections: [Inspection], before: Int, after: Int) -> Bool {
  (every value: Element {
    if has_majority(inspections, value) { after == value }
  }) and (after == before or any value: Element { has_majority(inspections, value) })
}

spec fn has_majority(inspections: [Inspection], value: Element) -> Bool {
  2 * inspections.count(each => each.vote() == value) > inspections.size
}

// Whether these are the plan's number of different lines through a tile, with these tiles on them.
spec fn Plan.is_poll(self, inspections: [Inspection], tiles: [u8], index: Int) -> Bool {
  0 <= index < tile_count
    and inspections.size == @lines
    and is_survey(inspections, plane.point_at(index), @degree)
    and inspections.all(each => is_taken_from(each, tiles))
}

// Whether a tile followed the vote of lines through the tiles as they were before, and is as it was
// built if most of those lines were within their limit.
spec fn Plan.is_mended(
  self,
  inspections: [Inspection],
  before: [u8],
  index: Int,
  tile: Int,
) -> Bool {
  @is_poll(inspections, before, index)
    and follows_vote(inspections, item(before, index), tile)
    and every clean: List<u8> {
      if has_degree(clean, @degree) and is_mostly_intact(inspections, @degree, clean, before) {
        tile == item(clean, index)
      }
    }
}

// Whether that's so of every tile, with the lines that it draws in the pass of this number.
spec fn Plan.is_pass(self, number: Int, before: [u8], after: [u8]) -> Bool {
  opaque

  0 <= number < max_passes
    and before.size == tile_count
    and after.size == tile_count
    and every index in 0..tile_count {
      @is_mended(@poll(number, before, index), before, index, after[index])
    }
}

// Whether each pass began with the tiles that the one before it left.
spec fn Plan.are_passes(self, found: [u8], passes: [Pass]) -> Bool {
  every number, pass in passes {
    @is_pass(number, if number == 0 { found } else { passes[number - 1].tiles }, pass.tiles)
  }
}

spec fn Plan.calls_for_another(self, pass: Pass) -> Bool {
  pass.changed_count > 0 and not is_polynomial(pass.tiles, @degree)
}

// Makes passes until one leaves the mosaic whole or changes nothing, or the plan allows no more.
pub fn Plan.restore(self, found: [u8]) -> Restoration {
  require found.size == tile_count

  claim @are_passes(found, result.passes)
  claim result.tiles.size == tile_count
  claim result.is_whole == is_polynomial(result.tiles, @degree)

  // It stops just when it should, and the result is what the last pass left.
  claim result.passes.last() is some(last)
    and last.tiles == result.tiles
    and result.passes.size <= @pass_limit
    and (every pass in result.passes[..result.passes.size - 1] { @calls_for_another(pass) })
    and (result.passes.size == @pass_limit or not @calls_for_another(last))

  var passes = List<Pass>(), tiles = copy found
  loop {
    // Each pass begins where the last one ended.
    invariant tiles == if passes.last() is some(last) { last.tiles[..] } else { found }

    pass = @pass(passes.size, tiles)
    tiles = pass.tiles
    passes.push(pass)
    is_whole = wholeness.is_whole(tiles, @degree)
    if is_whole or pass.changed_count == 0 or passes.size == @pass_limit {
      return Restoration {
        passes,
        changed_points: plane.differences(found, tiles),
        tiles,
        is_whole,
      }
    }
  }
}

// Puts each of these tiles to the vote. The first pass is number 0.
fn Plan.pass(self, number: Size, tiles: [u8]) -> Pass {
  require number < max_passes, tiles.size == tile_count

  claim result.tiles.size == tile_count and @is_pass(number, tiles, result.tiles)
  claim (result.changed_count == 0) == (result.tiles == tiles)

  answers = parallel.filled_by(tile_count, index => voting.answer(@poll(number, tiles, index)))
  after =
    List.filled_by(tile_count, i => if answers[i] is some(value) { u8(value) } else { tiles[i] })

  // What's proved of one letter's vote holds of any tile's.
  prove every index in 0..tile_count {
    @is_mended(@poll(number, tiles, index), tiles, index, after[index])
  } by {
    inspections = @poll(number, tiles, index)
    prove every clean: List<u8> {
      if has_degree(clean, @degree) and is_mostly_intact(inspections, @degree, clean, tiles) {
        after[index] == item(clean, index)
      }
    } by {
      voting.is_right(inspections, plane.point_at(index), @degree, clean, tiles)
    }
  }

  Pass {
    changed_count: plane.differences(tiles, after).size,
    undecided_count: answers.count(answer => answer is none),
    tiles: after,
  }
}

// Inspects one tile's lines. Each tile of each pass has its own random numbers, so it doesn't
// matter in what order the votes are taken, or on how many cores.
fn Plan.poll(self, number: Size, tiles: [u8], index: Size) -> List<Inspection> {
  require number < max_passes, tiles.size == tile_count, index < tile_count

  claim @is_poll(result, tiles, index)
  claim never panics
  claim terminates

  var rng = random.stream(@seed, number * tile_count + index)
  queries.query_point(edit rng, tiles, plane.point_at(index), @degree, @lines)
}
