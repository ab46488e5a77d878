// The requests and files that are refused, in which words, and that nothing is changed.
import server/scenarios { CommandResult, read_file, read_file_bytes, run_command, write_file }
import ../header { Flaw }
import ../main { with_mosaic }
import ../report
import ./helpers/damage { Act, Mishap }
import ./helpers/disk { all_files, contents, write_protect }
import ./helpers/model { warning_for }
import ./helpers/printed { printed_seed, refused, wont_replace }

test "a request that can't be met is refused, and changes nothing" with scenarios {
  with_mosaic(() => {
    before = contents("m")
    expect run_command("build m ''") == refused("the text is empty")
    expect run_command("build m", input: [0xff]) == refused("the text isn't UTF-8")
    expect run_command("build m abcd --degree 1")
      == refused("the text is too long: degree 1 holds 3 letters")
    expect run_command("build m", input: List.filled_by(158, i => "{Char(u8(i))}").join(""))
      == refused("the text has more than 157 different letters")
    expect run_command("ask m 11") == refused("the inscription has only 10 letters")
    expect run_command("ask x 1") == refused("\"x\": no such file or folder")
    for arguments in [
      "ask m 0",
      "ask m 1 --lines 0",
      "ask m 1 --lines 16",
      "build m a --degree 79",
      "restore m --lines 0",
      "restore m --lines 16",
      "restore m --passes 0",
      "restore m --passes 21",
      "restore m --detail list",
    ] {
      result = run_command(arguments)
      expect result.exit_code == 2 and result.stdout.is_empty()
    }

    expect contents("m") == before
  })
}

test "a file that isn't a mosaic is neither read nor replaced" with scenarios {
  with_mosaic(() => {
    write_file("large", "a".repeat(30_000))
    expect run_command("ask notes 1") == refused("the file isn't a mosaic")
    expect run_command("build notes a") == refused(wont_replace("build"))
    expect run_command("build large a") == refused(wont_replace("build"))
    expect read_file("notes") == "precious" and contents("large").size == 30_000
  })
}

test "a file with a damaged header, or of another size, isn't read" with scenarios {
  command = each("ask m 1", "read m", "show m")
  with_mosaic(() => {
    whole = contents("m")
    var bad_header = copy whole
    bad_header[8] = 13
    wrong_size = "the file has been cut short or added to, so its tiles can't be found"
    for (bytes, message) in [
      (List<u8>(), "the file isn't a mosaic"),
      (copy whole[..100], wrong_size),
      (copy whole[..whole.size - 1], wrong_size),
      (whole + [0], wrong_size),
      (bad_header, "the file has a damaged header, and only damaged tiles can be restored"),
    ] {
      write_file("m", bytes)
      expect run_command(command) == refused(message) and contents("m") == bytes
    }
  })
}

test "vandals and the restorer leave alone whatever isn't a sound mosaic file" with scenarios {
  command = each(Act.all.map(act => Text(act.arguments)) + ["restore m", "restore m --dry-run"])
  with_mosaic(() => {
    var bad_header = contents("m")
    bad_header[8] = 13
    for (bytes, flaw) in [
      (copy "precious".bytes, Flaw.not_a_mosaic),
      (copy contents("m")[..1000], Flaw.wrong_size),
      (contents("m") + [0], Flaw.too_large),
      (bad_header, Flaw.bad_header),
    ] {
      write_file("m", bytes)
      expect run_command(command) == refused("the file {flaw.message}")
      expect contents("m") == bytes
    }

    expect run_command(command.replace(" m", " x")) == refused("\"x\": no such file or folder")
    expect read_file_bytes("x") is none
  })
}

test "every command takes the same files for mosaics, and keeps the rest" (mishap: Mishap)
    with scenarios {
  set_time_limit(120s)
  with_mosaic(() => {
    built = run_command("build fresh Veni")
    whole = contents("m")
    expect whole.size == 25_292
    bytes = mishap.befall(whole)
    is_mosaic = bytes.size == whole.size and bytes[..header.size] == whole[..header.size]

    var commands = Act.all.map(act => act.arguments) + ["show m", "ask m 1", "read m --lines 1"]

    // A pass is too slow to make for each drawn mosaic, so these only get the other files.
    if not is_mosaic { commands.extend(["restore m", "restore m --dry-run"]) }
    for command in commands {
      write_file("m", bytes)
      before = all_files()
      result = run_command(command)
      if is_mosaic {
        expect result.stderr == match command {
          "ask m 1" => warning_for(bytes, 1, 7, printed_seed(result))
          "read m --lines 1" => warning_for(bytes, 10, 1, printed_seed(result))
          else => ""
        }
      } else {
        expect result.exit_code == 2 and result.stdout.is_empty() and all_files() == before
      }
    }

    write_file("m", bytes)
    before = all_files()
    result = run_command("build m Veni")
    if is_mosaic or bytes.is_empty() {
      expect result == built and contents("m") == contents("fresh")
    } else {
      expect all_files() == before
      expect result == refused(wont_replace("build"))
    }
  })
}

test "a build fills an empty file, and replaces a mosaic that's all repainted" with scenarios {
  size_line = "letters in 24,649 tiles.\nAt degree 12, a line can correct 71 of its 156 tiles.\n"
  with_mosaic(() => {
    write_file("wall", "")
    expect run_command("build wall 'Carpe diem'") == CommandResult { stdout: "Hid 10 {size_line}" }
    expect run_command("repaint wall --percent 100 --seed 1").exit_code == 0
    expect run_command("build wall Ave") == CommandResult { stdout: "Hid 3 {size_line}" }
    expect run_command("read wall --seed 1")
      == CommandResult { stdout: "Ave\n\nAnswered 3 of 3 letters. Seed 1.\n{report.caution}\n" }
  })
}

test "a build replaces a mosaic with damaged tiles, but not one that's cut or has a damaged header"
    with scenarios {
  wrecked_from = each(8, header.size - 1, header.size, header.file_size)
  with_mosaic(() => {
    built = run_command("build fresh Veni")
    whole = contents("m")
    for size in [0, 8, 9, header.size - 1, header.size, 1000, whole.size - 1, whole.size] {
      var bytes = copy whole[..size]
      if wrecked_from < size { bytes[wrecked_from..].fill(255) }
      write_file("m", bytes)
      if size == 0 or (size == whole.size and wrecked_from >= header.size) {
        expect run_command("build m Veni") == built and contents("m") == contents("fresh")
      } else {
        expect run_command("build m Veni") == refused(wont_replace("build"))
          and contents("m") == bytes
      }
    }
  })
}

test "a build keeps notes, even if they begin like a mosaic" with scenarios {
  notes = each(
    Text("MOSAIC1\nLesson plan: repaint 40%, then read.\n"),
    ("MOSAIC1\n" + "Repaint it, and then read it.\n".repeat(900)).first_bytes(25_291) + "\n",
    Text("MOSAIC1\n"),
    Text("Chalk\nPaint\n"),
  )
  with_mosaic(() => {
    write_file("notes", notes)
    expect run_command("build notes 'Carpe diem'") == refused(wont_replace("build"))
    expect run_command("build notes", input: "Carpe diem\n") == refused(wont_replace("build"))
    reading = run_command("read notes --seed 1")
    expect reading.exit_code == 2 and reading.stdout.is_empty()
    expect read_file("notes") == notes
  })
}

test "a build keeps a file that's only nearly a mosaic" with scenarios {
  with_mosaic(() => {
    whole = contents("m")
    for bytes in [
      copy whole[..7],
      copy whole[1..],
      whole.replace("MOSAIC1", "MOSAIC2"),
      copy "\n".bytes,
      whole + [0],
    ] {
      write_file("m", bytes)
      expect run_command("build m Veni") == refused(wont_replace("build"))
        and contents("m") == bytes
    }
  })
}

test "a build names a folder or a write-protected file as such, whatever it holds" with scenarios {
  with_mosaic(() => {
    write_file("folder/notes", "precious")
    expect run_command("build folder Veni") == refused("\"folder\": it's a folder")

    write_file("large", contents("m") + [0])
    for name in ["m", "notes", "large"] {
      before = contents(name)
      write_protect(name)
      expect run_command("build {name} Veni") == refused("\"{name}\": access is denied")
      expect contents(name) == before
    }
  })
}

test "a folder is called one, however it's spelled" with scenarios {
  with_mosaic(() => {
    write_file("d/notes", "Lesson one\n")
    before = all_files()
    for (command, folder) in [
      ("restore . --seed 1", "."),
      ("scratch m --seed 1 --output .", "."),
      ("scratch m --output d/", "d/"),
      ("build d/ Ave", "d/"),
    ] {
      expect run_command(command) == refused("\"{folder}\": it's a folder")
      expect all_files() == before
    }
  })
}

test "a dry run refuses a write-protected file that isn't a mosaic in the real run's words"
    with scenarios {
  with_mosaic(() => {
    write_protect("notes")
    expect run_command("restore notes --dry-run") == refused("the file isn't a mosaic")
    expect run_command("restore notes") == refused("the file isn't a mosaic")
  })
}

test "when two things are wrong, the refusals come in a fixed order" with scenarios {
  with_mosaic(() => {
    write_file("d/notes", "Lesson one\n")
    write_file("e/notes", "Lesson two\n")
    write_file("long", contents("m") + [0])
    write_file("locked", contents("m"))
    write_protect("locked")
    for (command, message) in [
      // A folder as FILE comes first, except for a forgery's text.
      ("build d ''", "\"d\": it's a folder"),
      ("forge d ''", "the text is empty"),
      ("scratch d --output e", "\"d\": it's a folder"),
      ("build notes ''", "the text is empty"),
      // A vandal needs its turn at NAME before it reads FILE, but `restore` reads FILE first.
      ("scratch notes --output e", "\"e\": it's a folder"),
      ("scratch notes --output locked", "\"locked\": access is denied"),
      ("restore notes --output e", "the file isn't a mosaic"),
      ("restore notes --output locked", "the file isn't a mosaic"),
      // What FILE holds comes before what NAME holds, and that before what the vandal was asked.
      ("scratch long --output notes", "the file is too large to be a mosaic"),
      ("scratch notes --output long", "the file isn't a mosaic"),
      ("scratch x --output long", "\"x\": no such file or folder"),
      ("splash m --letter 11 --output notes", wont_replace("--output")),
      ("splash m --letter 11 --output long", wont_replace("--output")),
    ] {
      expect run_command(command) == refused(message)
    }
  })
}
