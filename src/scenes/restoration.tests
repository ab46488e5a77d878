// What `restore` reports and leaves in the file, and that a dry run foretells it.
import server/scenarios { CommandResult, run_command, write_file }
import ../header
import ../main { with_mosaic }
import ./helpers/disk { all_files, contents, write_protect }
import ./helpers/printed { dotted_tiles, printed_seed, refused, restored }

test "restoring puts back just the tiles that a vandal changed" with scenarios {
  set_time_limit(120s)
  with_mosaic(() => {
    clean = contents("m")
    map = run_command("repaint m --percent 20 --seed 2").stdout.lines()[..42].join("\n")
    expect run_command("restore m --lines 3 --seed 1") == restored(0, [
      "Pass 1: changed 4,929 tiles, and 0 had no majority.",
      map,
      "Changed 4,929 of 24,649 tiles (20.0%), shown as dots. Seed 1.",
      "The result is whole, and says:",
      "Carpe diem",
    ])
    expect contents("m") == clean
  })
}

test "restoring completes a heavy forgery, which is whole too" with scenarios {
  set_time_limit(120s)
  with_mosaic(() => {
    expect run_command("forge m 'Carpe nox' --percent 90 --seed 3").exit_code == 0
    expect run_command("restore m --detail brief --seed 4") == restored(0, [
      "Pass 1: changed 2,331 tiles, and 0 had no majority.",
      "Changed 2,331 of 24,649 tiles (9.5%). Seed 4.",
      "The result is whole, and says:",
      "Carpe nox ",
    ])
  })
}

test "restoring gives up at once on a wall that's all repainted" with scenarios {
  set_time_limit(120s)
  with_mosaic(() => {
    expect run_command("forge m 'Carpe nox' --percent 100").exit_code == 0
    expect run_command("repaint m --percent 100 --seed 5").exit_code == 0
    before = contents("m")
    expect run_command("restore m --lines 1 --passes 20 --detail brief --seed 6") == restored(1, [
      "Pass 1: changed 0 tiles, and 24,649 had no majority.",
      "Changed 0 of 24,649 tiles (0.0%). Seed 6.",
      "The result isn't whole.",
    ])
    expect contents("m") == before
  })
}

test "restoring mends a letter's own tile, and prints letters as reading does" with scenarios {
  set_time_limit(120s)
  with_mosaic(() => {
    expect run_command("build m", input: "é\tb\n\u{1b}").exit_code == 0
    var bytes = contents("m")
    bytes[header.size + 78 * 157 + 78] = 200
    write_file("m", bytes)
    expect run_command("restore m --lines 1 --detail brief --seed -3") == restored(0, [
      "Pass 1: changed 1 tile, and 0 had no majority.",
      "Changed 1 of 24,649 tiles (0.0%). Seed -3.",
      "The result is whole, and says:",
      "é\tb\n<U+001B>",
    ])
  })
}

test "a result that isn't whole is saved, so a class can go one pass at a time" with scenarios {
  set_time_limit(120s)
  with_mosaic(() => {
    expect run_command("build m Veni --degree 78").exit_code == 0
    clean = contents("m")
    expect run_command("repaint m --percent 24 --seed 1").exit_code == 0
    damaged = contents("m")

    first = run_command("restore m --lines 1 --passes 1 --seed 1")
    saved = contents("m")
    changed = List.filled_by(saved.size, at => at).filter(at => saved[at] != damaged[at])
    expect first.exit_code == 1 and changed.all(at => saved[at] == clean[at])
    expect dotted_tiles(first.stdout) == Set.of(changed.map(at => at - header.size))
    expect first.stdout.starts_with("Pass 1: changed {changed.size.with_commas()} tiles, and ")

    // Without the limit, the same first pass is followed by one that mends the rest.
    write_file("m", damaged)
    expect run_command("restore m --lines 1 --detail brief --seed 1") == restored(0, [
      first.stdout.lines()[0],
      "Pass 2: changed {(5915 - changed.size).with_commas()} tiles, and 0 had no majority.",
      "Changed 5,915 of 24,649 tiles (24.0%). Seed 1.",
      "The result is whole, and says:",
      "Veni",
    ])
    expect contents("m") == clean
  })
}

test "restoring's defaults, and its help" with scenarios {
  with_mosaic(() => {
    expect run_command("--help").stdout.contains("whole doesn't mean genuine")
    help = run_command("restore --help").stdout
    expect help.contains("(1 to 15) (7 by default)") and help.contains("(1 to 20) (5 by default)")
  })
}

test "a dry run says what it would change, even in a write-protected mosaic" with scenarios {
  set_time_limit(120s)
  with_mosaic(() => {
    expect run_command("repaint m --percent 20 --seed 2").exit_code == 0
    write_protect("m")
    before = all_files()
    expect run_command("restore m --dry-run --lines 3 --detail brief --seed 1") == restored(0, [
      "Pass 1: changed 4,929 tiles, and 0 had no majority.",
      "Would change 4,929 of 24,649 tiles (20.0%). Seed 1.",
      "The result is whole, and says:",
      "Carpe diem",
    ])
    expect run_command("restore m --lines 1") == refused("\"m\": access is denied")
    expect all_files() == before
  })
}

// Near the limit, the outcome depends on every line that's drawn.
test "the seed that a dry run prints really does what it reported" with scenarios {
  set_time_limit(120s)
  (passes, exit_code) = each((1, 1), (20, 0))
  command = "restore m --lines 1 --passes {passes}"
  with_mosaic(() => {
    expect run_command("build m Veni --degree 78").exit_code == 0
    expect run_command("repaint m --percent 24 --seed 1").exit_code == 0
    before = all_files()
    dry = run_command("{command} --dry-run")
    expect dry.exit_code == exit_code and all_files() == before

    real = run_command("{command} --seed {printed_seed(dry)}")
    expect real != dry and all_files() != before
    expect real == CommandResult { ..dry, stdout: dry.stdout.replace("Would change", "Changed") }
  })
}
