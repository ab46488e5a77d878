import ./reed_muller { encode }
import ./vandal

fn repainted(clean: [u8], percent: vandal.Percent) -> List<u8> {
  var tiles = copy clean, rng = random.new(1)
  vandal.repaint(edit tiles, edit rng, percent)
  tiles
}

// A plain model of a pass. It has the clean tiles too, so it just counts each line's damage. It
// takes a line that's over its limit to have no vote, which is so after random damage.
fn plain_pass(plan: Plan, number: Size, clean: [u8], before: [u8]) -> Pass {
  var pass = Pass { tiles: copy before, changed_count: 0, undecided_count: 0 }
  slopes = List.filled_by(158, slope => slope)
  for at in 0..157 * 157 {
    var rng = random.stream(plan.seed, number * 157 * 157 + at)
    votes = rng.sample(slopes, plan.lines).count(slope => {
      (right, down) = if slope == 157 { (0, 1) } else { (1, slope) }
      var damage = 0
      for steps in 1..157 {
        other = (at / 157 + steps * down) % 157 * 157 + (at + steps * right) % 157
        damage += Int(before[other] != clean[other])
      }

      damage <= (155 - plan.degree) / 2
    })

    if 2 * votes <= plan.lines {
      pass.undecided_count += 1
    } else if before[at] != clean[at] {
      pass.tiles[at] = clean[at]
      pass.changed_count += 1
    }
  }

  pass
}

test "near the limit, a pass mends just the tiles that the plain model does" {
  set_time_limit(120s)
  (degree, percent, lines, number) = each((12, 45, 1, 0), (78, 24, 2, 19), (78, 25, 3, 1))
  plan = Plan { degree, lines, pass_limit: 20, seed: -7 }
  clean = encode([1, 2, 3], degree)
  var before = repainted(clean, percent)

  // Half of the wrong tiles are outside the field, and those without a majority have to stay so.
  for at in 0..tile_count by 2 {
    if before[at] != clean[at] { before[at] = u8(157 + at % 99) }
  }

  pass = plan.pass(number, before)
  expect pass == plain_pass(plan, number, clean, before)
  expect pass.changed_count > 1000
    and pass.undecided_count > 1000
    and pass.tiles.any(tile => tile >= 157)
}

test "each tile has its own lines, and new ones in each pass and for each seed" {
  tiles = encode([], 78)
  var seen = Set<List<Int>>()
  for seed in [1, 2] {
    plan = Plan { degree: 78, lines: 7, pass_limit: 20, seed }
    for number in [0, 1, 19] {
      for index in [0, 1, 157, tile_count - 1] {
        seen.add(plan.poll(number, tiles, index).map(each => Int(each.line.slope)))
      }
    }
  }

  expect seen.size == 24
}

test "mended tiles help to mend the rest, and the passes stop when the mosaic is whole" {
  set_time_limit(120s)
  plan = Plan { degree: 78, lines: 1, pass_limit: 20, seed: 1 }
  clean = encode([1, 2, 3], 78)
  found = repainted(clean, 24)
  restoration = plan.restore(found)
  first = plain_pass(plan, 0, clean, found)
  expect restoration.passes == [first, plain_pass(plan, 1, clean, first.tiles)]
  expect restoration.is_whole and restoration.tiles == clean
  expect restoration.changed_points.map(point => point.index())
    == List.filled_by(tile_count, at => Size(at)).filter(at => found[at] != clean[at])
}

test "a mosaic that's whole already gets one pass" {
  set_time_limit(120s)
  tiles = encode([1, 2, 3], 78)
  passes = [Pass { tiles, changed_count: 0, undecided_count: 0 }]
  expect Plan { degree: 78, lines: 1, pass_limit: 20, seed: 1 }.restore(tiles)
    == Restoration { passes, tiles, changed_points: [], is_whole: true }
}

test "the passes stop after one that changes nothing" {
  set_time_limit(120s)
  tiles = List.filled(tile_count, u8(157))
  passes = [Pass { tiles, changed_count: 0, undecided_count: tile_count }]
  expect Plan { degree: 78, lines: 1, pass_limit: 20, seed: 1 }.restore(tiles)
    == Restoration { passes, tiles, changed_points: [], is_whole: false }
}

// Half of this mosaic is 0 and half is 1, so a line can vote either way.
test "the passes stop at their limit, and a tile that changes back isn't counted" {
  set_time_limit(120s)
  var rng = random.new(1), found = encode([0], 0)
  vandal.forge(edit found, edit rng, 50, encode([1], 0))
  restoration = Plan { degree: 0, lines: 1, pass_limit: 2, seed: 1 }.restore(found)
  [first, second] = restoration.passes else panic("there should be two passes")
  expect not restoration.is_whole and restoration.tiles == second.tiles

  places = List.filled_by(tile_count, at => Size(at))
  expect second.changed_count == places.count(at => first.tiles[at] != second.tiles[at])
  expect restoration.changed_points.map(point => point.index())
    == places.filter(at => found[at] != second.tiles[at])
  expect restoration.changed_points.size < first.changed_count + second.changed_count - 1000
}
