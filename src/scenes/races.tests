// A save while another command runs, a link is moved or a mode is changed.
import server/scenarios { check_concurrent, run_command, write_file }
import ../main { quick_restore, with_mosaic, with_one_wrong_tile }
import ./helpers/disk { all_files, at_each_operation, contents, link, mode_of, set_mode }
import ./helpers/printed { refused }

test "two commands at once act as if one ran after the other" with scenarios {
  set_time_limit(120s)
  commands = [
    "build m Veni",
    "scratch m --seed 1",
    "splash m --seed 1",
    "ask m 1 --lines 1 --seed 1",
  ]
  (first, second) = each((0, 1), (1, 0), (1, 2), (2, 3), (3, 0))
  with_mosaic(() => check_concurrent(commands[first], commands[second]))
}

test "a restoration takes its turn, so a vandal's work isn't lost" with scenarios {
  set_time_limit(10m)
  with_one_wrong_tile(
    () => check_concurrent(quick_restore, "splash m --count 1 --radius 1 --seed 1")
  )
}

test "a command with an output loses no work of another that runs at once" with scenarios {
  set_time_limit(120s)
  (name, other) = each(("./m", "m"), ("out", "out"), ("out", "m"))
  with_mosaic(() => {
    expect run_command("build out Veni").exit_code == 0
    check_concurrent("scratch m --seed 1 --output {name}", "splash {other} --seed 1")
  })
}

// Points `cur` at the wall in this folder, and `room` at the folder.
fn turn_links_to(folder: Path) {
  link("cur", "{folder}/wall")
  link("room", folder)
}

test "whenever a link moves, an output that's the file itself works in place or not at all"
    with scenarios {
  set_time_limit(120s)
  (file, name) =
    each(("cur", "cur"), ("cur", "./cur"), ("alias", "cur"), ("room/wall", "./room/wall"))
  with_mosaic(() => {
    expect run_command("build other 'Other text'").exit_code == 0
    (a, b) = (contents("m"), contents("other"))
    for wall in ["m", "other"] { expect run_command("scratch {wall} --seed 1").exit_code == 0 }
    in_place = [(contents("m"), b), (a, contents("other"))]
    link("alias", "cur")

    at_each_operation(
      "scratch {file} --seed 1 --output {name}",
      () => {
        write_file("a/wall", a)
        write_file("b/wall", b)
        turn_links_to("a")
      },
      () => turn_links_to("b"),
      (result, _) => {
        walls = (contents("a/wall"), contents("b/wall"))
        is_in_place = result.exit_code == 0 and in_place.has(walls)
        is_refused = result.exit_code == 2 and walls == (a, b)
        expect is_in_place or is_refused
      },
    )
  })
}

test "a new mode is respected, whenever it comes before the new tiles are written" with scenarios {
  set_time_limit(120s)
  command = each("scratch m --seed 1", "scratch other --seed 1 --output m", "build m Ave")
  mode = each(0o444, 0o600, 0o664)
  with_mosaic(() => {
    expect run_command("build other Veni").exit_code == 0
    before = contents("m")
    usual = run_command(command)
    saved = contents("m")
    (expected, kept) = if mode == 0o444 {
      (refused("\"m\": access is denied"), before)
    } else {
      (usual, saved)
    }

    var missed = 0
    at_each_operation(
      command,
      () => {
        set_mode("m", 0o644)
        write_file("m", before)
      },
      () => {
        set_mode("m", mode)
        all_files().any((_, bytes) => bytes == saved)
      },
      (result, was_written) => {
        is_respected = result == expected and contents("m") == kept and mode_of("m") == mode
        if not is_respected {
          expect result == usual and contents("m") == saved
          if not was_written { missed += 1 }
        }
      },
    )

    // That's the change just before the write itself.
    expect missed == 1
  })
}
