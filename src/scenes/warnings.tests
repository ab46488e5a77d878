// When a command warns that one colour won the vote.
import random
import server/scenarios { CommandResult, run_command, write_file }
import ../header
import ../main { quick_restore, with_mosaic }
import ../reed_muller { Degree }
import ../report
import ./helpers/damage { Mishap }
import ./helpers/disk { contents }
import ./helpers/model { draw_slopes, line_places, warning_for }
import ./helpers/printed { restored, warning }

test "a wall that's mostly chalk gets a warning, and the same reports as ever" with scenarios {
  set_time_limit(120s)
  with_mosaic(() => {
    expect run_command("build c 'Café noir'").exit_code == 0
    expect run_command("scratch c --count 200 --seed 1").stdout
      .ends_with("Changed 20,006 of 24,649 tiles (81.2%), shown as dots. Seed 1.\n")

    asked = run_command("ask c 1 --detail brief --seed 1")
    expect asked.exit_code == 0 and asked.stderr == warning
    expect asked.stdout.ends_with("\nAnswer: 'é', by 7 of 7 lines.\n{report.caution}\n")
    expect run_command("read c --seed 1") == CommandResult {
      stdout: "ééééééééé\n\nAnswered 9 of 9 letters. Seed 1.\n{report.caution}\n",
      stderr: warning,
    }

    usual = restored(0, [
      "Pass 1: changed 4,503 tiles, and 0 had no majority.",
      "Changed 4,503 of 24,649 tiles (18.3%). Seed 1.",
      "The result is whole, and says:",
      "ééééééééé",
    ])
    expect run_command("restore c --detail brief --seed 1")
      == CommandResult { ..usual, stderr: warning }
  })
}

test "a query warns exactly when most of its lines are corrected to one colour" with scenarios {
  set_time_limit(120s)
  degree = Degree(each(0, 1, 12, 78))
  with_mosaic(() => {
    text = if degree == 0 { "V" } else { "Vox" }
    expect run_command("build m {text} --degree {degree}").exit_code == 0
    clean = contents("m")
    var outcomes = Set<Text>(), choices = random.new(0)
    for seed in 0..120 {
      // The lines of one letter are painted, each to its limit, just beyond it or not at all.
      (index, lines) = (seed % text.size, 1 + choices.below(if seed < 100 { 4 } else { 15 }))
      paint = [text[index], 0, 156, 200][choices.below(4)]
      var bytes = copy clean, rng = random.new(seed)
      for _ in 0..index { _ = draw_slopes(edit rng, lines) }
      for slope in draw_slopes(edit rng, lines) {
        if choices.below(4) == 0 { continue }
        wrong = (155 - degree) / 2 + Int(choices.below(4) == 0)
        for i, at in line_places(index, degree, slope) {
          bytes[at] = if i < wrong { 255 } else { paint }
        }
      }

      write_file("m", bytes)
      options = "--lines {lines} --seed {seed}"
      expect run_command("ask m 1 {options}").stderr == warning_for(bytes, 1, lines, seed)
      reading = run_command("read m {options}")
      expect reading.stderr == warning_for(bytes, text.size, lines, seed)
      outcomes.add(reading.stderr)
    }

    expect outcomes.size == if degree == 0 { 1 } else { 2 }
  })
}

test "a genuine wall of one colour is warned of, unless its degree is 0" with scenarios {
  set_time_limit(120s)
  (arguments, expected) = each(("'   '", warning[..]), ("a --degree 0", ""), ("aab", ""))
  with_mosaic(() => {
    expect run_command("build m {arguments}").exit_code == 0
    for command in ["ask m 1", "read m", "{quick_restore} --dry-run", quick_restore] {
      result = run_command(command)
      expect result.exit_code == 0 and result.stderr == expected
    }
  })
}

test "restoring doesn't warn of one colour that isn't whole" with scenarios {
  set_time_limit(120s)
  with_mosaic(() => {
    write_file("m", Mishap.tile_run(0, header.file_size, 200).befall(contents("m")))
    result = run_command(quick_restore)
    expect result.exit_code == 1 and result.stderr.is_empty()
  })
}
