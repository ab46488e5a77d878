// What `ask` and `read` answer, and what their reports show.
import random
import server/scenarios { CommandResult, run_command, write_file }
import ../header
import ../main { with_mosaic }
import ../plane { tile_count }
import ../report
import ./helpers/disk { contents }
import ./helpers/model { Witness, draw_slopes }
import ./helpers/printed { dotted_tiles, printed_seed, verdict }

test "a letter survives all three kinds of vandalism, and the loss of its own tile" with scenarios {
  with_mosaic(() => {
    clean = contents("m")
    for act in ["scratch m", "splash m --letter 1", "repaint m"] {
      expect run_command("{act} --seed 1").exit_code == 0
    }

    expect contents("m")[header.size + 78 * 157 + 78] != 'C'

    // These are the slopes that seed 1 draws. The level line runs along a scratch, and right
    // through the splash, so it alone is over its limit.
    witness = Witness { clean, damaged: contents("m") }
    expect [111, 82, 91, 63, 0, 26, 16].filter(slope => witness.damage(0, slope) > 71) == [0]

    expect verdict("m 1 --seed 1") == "Answer: 'C', by 6 of 7 lines."

    expect run_command("repaint m --percent 70 --seed 2").exit_code == 0
    expect verdict("m 1 --seed 1") == "No answer: no letter has a majority of the 7 lines."
  })
}

test "a mosaic whose tiles are all gone gets no answer" with scenarios {
  with_mosaic(() => {
    var bytes = contents("m")
    bytes[header.size..].fill(255)
    write_file("m", bytes)
    expect verdict("m 1") == "No answer: no letter has a majority of the 7 lines."
  })
}

test "a report shows just the tiles that it depends on" with scenarios {
  with_mosaic(() => {
    map = run_command("ask m 3 --seed 1 --lines 15")
    list = run_command("ask m 3 --seed 1 --lines 15 --detail list")
    shown = dotted_tiles(map.stdout)
    expect shown.size == 2340 and map.stdout.contains("Inspected 2,340 of 24,649 tiles (9.5%)")

    var bytes = contents("m")
    for index in 0..tile_count {
      if not shown.has(index) { bytes[header.size + index] = 255 }
    }

    write_file("m", bytes)
    expect run_command("ask m 3 --seed 1 --lines 15") == map
    expect Set.of(
      list.stdout.lines().filter(line => line.starts_with("  (")).map(line => Text(line))
    ) == Set.of(shown.keys().map(i => "  ({i % 157}, {i / 157}) {bytes[header.size + i]}"))
  })
}

test "a report points out the tile that a line corrected" with scenarios {
  with_mosaic(() => {
    // One step from (78, 78) at slope 111 is (79, 32).
    var bytes = contents("m")
    bytes[header.size + 32 * 157 + 79] = 9
    write_file("m", bytes)

    query = "ask m 1 --seed 1 --lines 1"
    finding = "\nLine 1, slope 111: corrected 1 tile, and votes for 'C'\n"
    expect run_command(query).stdout.contains("{finding}  ⣇{"⣀".repeat(77)}\n")
    expect run_command("{query} --detail list").stdout
      .contains("{finding}  (79, 32) 9 -> 50\n  (80, 143) 125\n")
    expect run_command("{query} --detail brief").stdout.contains("{finding}\nAnswer: 'C'")
  })
}

fn repaint_to_the_limit() -> Witness {
  clean = contents("m")
  expect run_command("repaint m --percent 45 --seed 3").exit_code == 0
  Witness { clean, damaged: contents("m") }
}

test "a query reports each line's direction, damage and vote" with scenarios {
  with_mosaic(() => {
    witness = repaint_to_the_limit()
    var seen = Set<Int>()
    for seed in 1..=20 {
      (index, count) = (seed % 10, 15 - seed / 2)
      letter = Char("Carpe diem"[index])
      var rng = random.new(seed), findings = "", votes = 0
      for i, slope in draw_slopes(edit rng, count) {
        seen.add(slope)
        findings.add("Line {i + 1}, {if slope == 157 { "vertical" } else { "slope {slope}" }}: ")
        damage = witness.damage(index, slope)
        if damage <= 71 {
          findings.add("corrected {damage} tiles, and votes for '{letter}'\n")
          votes += 1
        } else {
          findings.add("too damaged to correct, so it has no vote\n")
        }
      }

      (exit_code, outcome) = if 2 * votes > count {
        (0, "Answer: '{letter}', by {votes} of {count} lines.")
      } else {
        (1, "No answer: no letter has a majority of the {count} lines.")
      }

      result = run_command("ask m {index + 1} --lines {count} --seed {seed} --detail brief")
      lines = result.stdout.lines()
      expect result.exit_code == exit_code
      expect lines[0]
        == "Letter {index + 1} of 10 is at ({(78 + 97 * index) % 157}, 78). Seed {seed}."
      expect lines[1].starts_with("Inspected {(156 * count).with_commas()} of 24,649 tiles")
      expect lines[2] == "At degree 12, a line can correct 71 of its 156 tiles."
      expect lines[3..].join("\n") == "{findings}\n{outcome}\n{report.caution}"
    }

    expect seen.has(0) and seen.has(157)
  })
}

test "reading draws as many lines for each letter as it's asked to" with scenarios {
  with_mosaic(() => {
    witness = repaint_to_the_limit()
    var readings = Set<Text>()
    for count in 1..=15 {
      var rng = random.new(4), expected = ""
      for index, letter in "Carpe diem".char_list() {
        votes = draw_slopes(edit rng, count).count(slope => witness.damage(index, slope) <= 71)
        expected.push_char(if 2 * votes > count { letter } else { '░' })
      }

      result = run_command("read m --lines {count} --seed 4")
      expect result.stdout.lines()[0] == expected
      expect result.exit_code == Int(expected.contains("░"))
      if count == 7 { expect run_command("read m --seed 4") == result }
      readings.add(expected)
    }

    // So no count could pass for another.
    expect readings.size == 15
  })
}

test "the seed that a query or a reading prints repeats it" with scenarios {
  command = each("ask m 2", "read m")
  with_mosaic(() => {
    _ = repaint_to_the_limit()
    seeds = List.filled_by(2, _ => {
      result = run_command(command)
      seed = printed_seed(result)
      expect run_command("{command} --seed {seed}") == result
      seed
    })

    expect seeds[0] != seeds[1]
  })
}

test "reading keeps tabs and line breaks, and names other control characters" with scenarios {
  with_mosaic(() => {
    expect run_command("build m", input: "a\tb\n\u{1b}").exit_code == 0
    expect run_command("read m --seed 5") == CommandResult {
      stdout: "a\tb\n<U+001B>\n\nAnswered 5 of 5 letters. Seed 5.\n{report.caution}\n",
    }
  })
}

test "reading leaves a gap for each letter that has no majority" with scenarios {
  with_mosaic(() => {
    expect run_command("build m abc --degree 1").exit_code == 0
    expect run_command("repaint m --percent 100").exit_code == 0
    summary = "Answered 0 of 3 letters, and put ░ where there was no majority. Seed 5."
    expect run_command("read m --seed 5")
      == CommandResult { exit_code: 1, stdout: "░░░\n\n{summary}\n{report.caution}\n" }
  })
}

test "near the limit some letters are declined, and the rest are right" with scenarios {
  with_mosaic(() => {
    expect run_command("repaint m --percent 46 --seed 1").exit_code == 0
    result = run_command("read m --seed 1")
    found = result.stdout.lines()[0].char_list()
    expect result.exit_code == 1 and 1 <= found.count(letter => letter == '░') <= 9
    for i, letter in "Carpe diem".char_list() { expect found[i] == letter or found[i] == '░' }
  })
}

test "the caution's wording" {
  expect report.caution.lines() == [
    "Caution: an answer is right if most lines are within their correction limit,",
    "which the restorer can't check. Heavy or cunning damage can fool it.",
  ]
}
