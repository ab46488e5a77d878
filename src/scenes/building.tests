// The texts that `build` takes, and that an untouched mosaic gives them back.
import server/scenarios { run_command }
import ../main { with_mosaic }
import ./helpers/printed { refused, verdict }

test "an untouched mosaic gives back each letter" with scenarios {
  with_mosaic(() => {
    expect run_command("build m 'Ça 🙂'").stdout
      == "Hid 4 letters in 24,649 tiles.\nAt degree 12, a line can correct 71 of its 156 tiles.\n"
    for i, letter in "Ça 🙂".char_list() {
      expect verdict("m {i + 1}") == "Answer: '{letter}', by 7 of 7 lines."
    }
  })
}

test "an untouched mosaic reads back as its text" (text: Text) with scenarios {
  set_time_limit(120s)
  expected = text.char_list()
      .first_items(30)
      .filter(letter => not letter.is_unsafe_to_print())
      .map(letter => "{letter}")
      .join("")
    + "."
  with_mosaic(() => {
    expect run_command("build m", input: expected).exit_code == 0
    result = run_command("read m --lines 1")
    expect result.exit_code == 0 and result.stdout.cut('\n').0 == expected
  })
}

test "standard input loses one line ending, and a control character is named" with scenarios {
  with_mosaic(() => {
    expect run_command("build m", input: "\u{1b}\n{each("\n", "\r\n")}").stdout
      .starts_with("Hid 2 ")
    expect verdict("m 1") == "Answer: U+001B, by 7 of 7 lines."
    expect verdict("m 2 --lines 1") == "Answer: U+000A, by 1 of 1 line."
  })
}

test "a byte order mark is a letter like any other" with scenarios {
  with_mosaic(() => {
    expect run_command("build m", input: "\u{feff}.").exit_code == 0
    expect run_command("read m").stdout.starts_with("\u{feff}.\n\nAnswered 2 of 2 letters.")
  })
}

test "the degree grows with the text, up to its limit" with scenarios {
  with_mosaic(() => {
    expect run_command("build m", input: "a".repeat(91)).stdout.contains("degree 12,")
    expect run_command("build m", input: "a".repeat(92)).stdout.contains("degree 13,")
    expect run_command("build m abc --degree 1").stdout.contains("degree 1,")
    expect run_command("build m", input: "🙂".repeat(3160) + "\r\n").stdout.contains("degree 78,")
    expect verdict("m 3160") == "Answer: '🙂', by 7 of 7 lines."
    for letter in ["a", "🙂"] {
      expect run_command("build m", input: letter.repeat(3161))
        == refused("the text is too long: degree 78 holds 3,160 letters")
    }
  })
}
