// Restores a whole mosaic, by putting every tile to the restorer's vote.
import parallel
import random
import ./plane { Point, tile_count }
import ./reed_muller { Degree }
import ./restorer { Inspection, LineCount }
import ./wholeness

pub const max_passes = 20

pub type PassCount = Int where 1 <= it <= max_passes

// All that decides a restoration, apart from the tiles.
pub data Plan { degree: Degree, lines: LineCount, passes: PassCount, seed: Int }

// The tiles that a pass left, how many of them it changed, and how many had no majority.
pub data Pass { tiles: List<u8>, changed: Size, undecided: Size }

// The tiles as the last pass left them, and the points where they differ from those that were
// found.
pub data Restoration { passes: List<Pass>, tiles: List<u8>, changed: List<Point>, is_whole: Bool }

// Makes passes until one leaves the mosaic whole or changes nothing, or the plan allows no more.
pub fn Plan.restore(self, found: [u8]) -> Restoration {
  require found.size == tile_count

  var passes = List<Pass>(), tiles = copy found
  loop {
    pass = @pass(passes.size, tiles)
    tiles = pass.tiles
    passes.push(pass)
    is_whole = wholeness.is_whole(tiles, @degree)
    if is_whole or pass.changed == 0 or passes.size == @passes {
      return Restoration { passes, changed: plane.differences(found, tiles), tiles, is_whole }
    }
  }
}

// Puts each of these tiles to the vote. The first pass is number 0.
fn Plan.pass(self, number: Size, tiles: [u8]) -> Pass {
  require number < max_passes, tiles.size == tile_count

  answers = parallel.filled_by(tile_count, index => restorer.answer(@poll(number, tiles, index)))
  after =
    List.filled_by(tile_count, i => if answers[i] is some(value) { u8(value) } else { tiles[i] })
  Pass {
    changed: plane.differences(tiles, after).size,
    undecided: answers.count(answer => answer is none),
    tiles: after,
  }
}

// Inspects one tile's lines. Each tile of each pass has its own random numbers, so it doesn't
// matter in what order the votes are taken, or on how many cores.
fn Plan.poll(self, number: Size, tiles: [u8], index: Size) -> List<Inspection> {
  require number < max_passes, tiles.size == tile_count, index < tile_count

  var rng = random.stream(@seed, number * tile_count + index)
  restorer.survey(edit rng, plane.point_at(index), @degree, @lines, at => tiles[at.index()])
}
