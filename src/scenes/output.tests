// What `--output` saves, and which files it may replace.
import server/scenarios { CommandResult, run_command, write_file }
import ../header
import ../main { quick_restore, with_mosaic, with_one_wrong_tile }
import ../report
import ./helpers/damage { Act, Mishap }
import ./helpers/disk { all_files, contents, write_protect }
import ./helpers/printed { refused, restored, wont_replace }

// Expects a command on `m` to save as `name` just what it would have left in `m`, with the same
// report and exit code, and to change nothing else. Returns the report and exit code.
fn expect_saved_as(command: Str, name: Str) -> CommandResult {
  before = contents("m")
  var expected = all_files()
  in_place = run_command(command)
  expect in_place.stderr.is_empty()
  expected[name] = contents("m")

  write_file("m", before)
  expect run_command("{command} --output {name}") == in_place
  expect all_files() == expected
  in_place
}

// What an output's name may be in use for, and still be replaced.
type Occupant = nothing | empty_file | other_mosaic | ruined_mosaic

test "a vandal saves under another name what it would have left in place" (
  act: Act,
  seed: Int,
  occupant: Occupant,
  wrong_tile: u8,
) with scenarios {
  set_time_limit(120s)
  with_mosaic(() => {
    write_file("m", Mishap.tile_run(700, 900, wrong_tile).befall(contents("m")))
    match occupant {
      :nothing => {}
      :empty_file => write_file("out", "")
      :other_mosaic => expect run_command("build out Été --degree 3").exit_code == 0
      :ruined_mosaic =>
        write_file("out", Mishap.tile_run(0, header.file_size, 255).befall(contents("m")))
    }

    _ = expect_saved_as("{act.arguments} --seed {seed}", "out")
  })
}

test "an output is saved even if no tile changed" with scenarios {
  with_mosaic(() => {
    expect expect_saved_as("repaint m --percent 0 --seed 1", "out").stdout.contains("Changed 0 of")
  })
}

test "a wall, its forgery and a restoration are kept side by side" with scenarios {
  set_time_limit(120s)
  with_mosaic(() => {
    expect expect_saved_as("forge m 'Carpe nox' --percent 90 --seed 3", "fake").stdout
      .ends_with("Changed 20,793 of 24,649 tiles (84.4%), shown as dots. Seed 3.\n")
    for (arguments, name, seed, count, percent, text) in [
      ("fake --lines 3", "mended", 4, "2,331", "9.5", "Carpe nox "),
      ("m --lines 1", "mended", 5, "0", "0.0", "Carpe diem"),
      ("fake --lines 1", "./fake", 6, "2,331", "9.5", "Carpe nox "),
    ] {
      result = run_command("restore {arguments} --detail brief --seed {seed} --output {name}")
      expect result == restored(0, [
        "Pass 1: changed {count} tiles, and 0 had no majority.",
        "Changed {count} of 24,649 tiles ({percent}%). Seed {seed}.",
        "The result is whole, and says:",
        text,
      ])
      expect run_command("read {name} --seed 1") == CommandResult {
        stdout: "{text}\n\nAnswered 10 of 10 letters. Seed 1.\n{report.caution}\n",
      }

      expect run_command("build whole '{text}'").exit_code == 0
      expect contents(name.trim_prefix("./")) == contents("whole")
    }
  })
}

test "a restoration that isn't whole is saved under another name too" with scenarios {
  set_time_limit(120s)
  with_mosaic(() => {
    expect run_command("build m Veni --degree 78").exit_code == 0
    expect run_command("repaint m --percent 24 --seed 1").exit_code == 0
    expect expect_saved_as("restore m --lines 1 --passes 1 --seed 1", "out").exit_code == 1
  })
}

test "an output that's the file itself is changed or refused as it is in place" (mishap: Mishap)
    with scenarios {
  set_time_limit(120s)
  with_mosaic(() => {
    bytes = mishap.befall(contents("m"))
    write_file("m", bytes)
    in_place = run_command("scratch m --seed 1")
    expected = all_files()
    write_file("m", bytes)
    expect run_command("scratch m --seed 1 --output ./m") == in_place and all_files() == expected
  })
}

test "an output replaces only an empty file or a mosaic" (mishap: Mishap) with scenarios {
  set_time_limit(120s)
  with_mosaic(() => {
    whole = contents("m")
    bytes = mishap.befall(whole)
    write_file("out", bytes)
    if bytes.is_empty()
        or (bytes.size == header.file_size and bytes[..header.size] == whole[..header.size]) {
      _ = expect_saved_as("scratch m --seed 1", "out")
    } else {
      before = all_files()
      expect run_command("scratch m --output out") == refused(wont_replace("--output"))
      expect all_files() == before
    }
  })
}

test "a write-protected mosaic can be a source, but not an output" with scenarios {
  act = each(Act.all)
  with_mosaic(() => {
    clean = contents("m")
    write_protect("m")
    expect run_command("{act.arguments} --output out").exit_code == 0
    expect run_command("scratch out").exit_code == 0
    expect run_command("scratch out --output m") == refused("\"m\": access is denied")
    expect run_command("{act.arguments} --output m") == refused("\"m\": access is denied")
    expect contents("m") == clean
  })
}

test "a command with an output that's refused makes and changes no file" with scenarios {
  with_mosaic(() => {
    write_file("folder/notes", "precious")
    write_file("old", contents("m"))
    before = all_files()
    for (command, message) in [
      ("scratch m --output notes", wont_replace("--output")),
      ("scratch m --output folder", "\"folder\": it's a folder"),
      ("scratch m --output missing/copy", "\"missing/copy\": no such file or folder"),
      ("scratch x --output old", "\"x\": no such file or folder"),
      ("scratch notes --output old", "the file isn't a mosaic"),
      ("splash m --letter 11 --output new", "the inscription has only 10 letters"),
      ("forge m 'Carpe noctem' --output old", "the inscription has only 10 letters"),
    ] {
      expect run_command(command) == refused(message) and all_files() == before
    }

    for command in [
      "scratch m --output",
      "scratch m --output ''",
      "scratch m --count 0 --output new",
      "build m Veni --output new",
      "show m --output new",
      "ask m 1 --output new",
      "read m --output new",
    ] {
      result = run_command(command)
      expect result.exit_code == 2 and result.stdout.is_empty() and all_files() == before
    }
  })
}

test "a dry run saves no output, and a real run doesn't replace notes" with scenarios {
  set_time_limit(120s)
  with_one_wrong_tile(() => {
    before = all_files()
    dry = run_command("{quick_restore} --dry-run --output out")
    expect dry.exit_code == 0 and dry == run_command("{quick_restore} --dry-run")
    expect run_command("{quick_restore} --output notes") == refused(wont_replace("--output"))
    expect all_files() == before
  })
}

test "each command that takes an output has it in its help" with scenarios {
  with_mosaic(() => {
    for command in ["scratch", "splash", "repaint", "forge", "restore"] {
      expect run_command("{command} --help").stdout.contains("--output NAME")
    }
  })
}
