// That vandals follow their options and show what they changed, and what a forgery can do.
import random
import server/scenarios { CommandResult, run_command, write_file }
import ../header
import ../main { with_mosaic }
import ../plane { Point }
import ../report
import ../vandal
import ./helpers/damage { Act }
import ./helpers/disk { contents }
import ./helpers/printed { dotted_tiles, printed_seed, refused }

test "vandalism changes just the tiles that it shows, and a seed repeats it" with scenarios {
  act = each(Act.all)
  with_mosaic(() => {
    before = contents("m")
    result = run_command(act.arguments)
    after = contents("m")
    changed = List.filled_by(before.size, at => at).filter(at => before[at] != after[at])
    expect changed.size > 1000 and after.size == before.size
    expect dotted_tiles(result.stdout) == Set.of(changed.map(at => at - header.size))
    expect result.stdout.contains("Changed {changed.size.with_commas()} of 24,649 tiles")

    seed = printed_seed(result)
    expect result.stdout.ends_with("Seed {seed}.\n")
    write_file("m", before)
    expect run_command("{act.arguments} --seed {seed}") == result and contents("m") == after
  })
}

// Expects a command to leave the file as `act` does, with the random numbers of seed 1.
fn expect_act(command: Str, act: fn(edit [u8], edit random.Rng)) {
  var expected = contents("m"), rng = random.new(1)
  expect expected.size == header.file_size
  act(edit expected[header.size..], edit rng)
  expect run_command("{command} --seed 1").exit_code == 0
  expect contents("m") == expected
}

test "there are as many scratches as were asked for" with scenarios {
  (flags, count) = each(("", 12), ("--count 1", 1), ("--count 2", 2), ("--count 40", 40))
  with_mosaic(() => expect_act("scratch m {flags}", (edit tiles, edit rng) => {
    for _ in 0..count { vandal.scratch(edit tiles, edit rng) }
  }))
}

test "splashes have the number and size that were asked for" with scenarios {
  (flags, count, radius) =
    each(("", 3, 14), ("--count 1", 1, 14), ("--radius 2", 3, 2), ("--count 5 --radius 30", 5, 30))
  with_mosaic(() => expect_act("splash m {flags}", (edit tiles, edit rng) => {
    for _ in 0..count {
      centre = vandal.random_point(edit rng)
      vandal.splash(edit tiles, edit rng, centre, radius)
    }
  }))
}

test "only the first splash is aimed at a letter" with scenarios {
  with_mosaic(() => {
    expect_act("splash m --letter 2 --count 2 --radius 5", (edit tiles, edit rng) => {
      vandal.splash(edit tiles, edit rng, Point { x: 18, y: 78 }, 5)
      centre = vandal.random_point(edit rng)
      vandal.splash(edit tiles, edit rng, centre, 5)
    })

    before = contents("m")
    expect run_command("splash m --letter 11") == refused("the inscription has only 10 letters")
    expect contents("m") == before
  })
}

test "repainting and forging take the share that was asked for" with scenarios {
  (flags, repainted, forged) = each(("", 20, 65), ("--percent 0", 0, 0), ("--percent 7", 7, 7))
  with_mosaic(() => {
    expect run_command("build f 'Carpe noct' --degree 5").exit_code == 0
    expect run_command("build m 'Carpe diem' --degree 5").exit_code == 0
    forgery = contents("f")
    expect forgery.size == header.file_size
    expect_act("repaint m {flags}", (edit tiles, edit rng) => {
      vandal.repaint(edit tiles, edit rng, repainted)
    })

    expect_act("forge m 'Carpe noct' {flags}", (edit tiles, edit rng) => {
      vandal.forge(edit tiles, edit rng, forged, forgery[header.size..])
    })
  })
}

test "a light forgery is corrected, and a heavy one fools the restorer" with scenarios {
  (percent, expected) = each((35, "Carpe diem"), (65, "Carpe nox "))
  with_mosaic(() => {
    expect run_command("forge m 'Carpe nox' --percent {percent} --seed 1").exit_code == 0
    expect run_command("read m --seed 1") == CommandResult {
      stdout: "{expected}\n\nAnswered 10 of 10 letters. Seed 1.\n{report.caution}\n",
    }
  })
}

// The two mosaics share some tiles, so by chance many a line is within its limit of one of them.
test "when half is forged, each letter is the true one, the forged one or a gap" with scenarios {
  with_mosaic(() => {
    expect run_command("forge m 'Carpe nox' --percent 50 --seed 1").exit_code == 0
    result = run_command("read m --seed 1")
    expect result.exit_code == 1
    for i, letter in result.stdout.lines()[0].char_list() {
      expect letter == '░' or Int(letter) == "Carpe diem"[i] or Int(letter) == "Carpe nox "[i]
    }
  })
}

test "a forgery has to fit the mosaic" with scenarios {
  with_mosaic(() => {
    before = contents("m")
    expect run_command("forge m 'Carpe noctem'") == refused("the inscription has only 10 letters")
    expect run_command("forge m 'Café'")
      == refused("the text has a letter that this mosaic's alphabet lacks")
    expect contents("m") == before
  })
}

// Returns this many different letters from beyond ASCII. The 125th crowds out the space.
fn ideographs(count: Size) -> Text {
  List.filled_by(count, i => "{Char.of(u32(0x4e00 + i)) else panic("it's a code point")}").join("")
}

test "a short forgery is refused if the alphabet has no space to pad it with" with scenarios {
  with_mosaic(() => {
    expect run_command("build m {ideographs(125)}").exit_code == 0
    before = contents("m")
    expect run_command("forge m 丁一 --percent 100 --seed 1")
      == refused("this mosaic's alphabet has no space for padding, so the text needs 125 letters")
    expect contents("m") == before
  })
}

test "a forgery is accepted if there's a space to pad it, or it needs none" with scenarios {
  (inscription, text, padding) = each(
    (ideographs(124), Text("丁一"), 122),
    (ideographs(156) + " ", Text("丁一"), 155),
    (ideographs(125), "丁".repeat(125), 0),
  )
  with_mosaic(() => {
    expect run_command("build m '{inscription}'").exit_code == 0
    expect run_command("forge m {text} --percent 100 --seed 1").exit_code == 0
    expect run_command("read m --lines 1").stdout.lines()[0] == text + " ".repeat(padding)
  })
}
