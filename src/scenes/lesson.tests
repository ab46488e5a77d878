// One lesson from start to finish, with the whole of what each command prints.
import server/scenarios { CommandResult, run_command }
import ../main { with_mosaic }
import ../report
import ./helpers/printed { refused }

const splash_report: [u8] = embed "expected/splash.txt"
const show_report: [u8] = embed "expected/show.txt"
const map_report: [u8] = embed "expected/ask_map.txt"
const list_report: [u8] = embed "expected/ask_list.txt"

// The splashes leave the lines of `w` close to their limit, on either side of it.
fn with_splashed_wall(scene: fn()) {
  with_mosaic(() => {
    expect run_command("build w --degree 4", input: "Sic\ttransit\r\n") == CommandResult {
      stdout: "Hid 11 letters in 24,649 tiles.\n"
        + "At degree 4, a line can correct 75 of its 156 tiles.\n",
    }

    expect_report("splash w --count 8 --radius 22 --letter 1 --seed 9", splash_report)
    scene()
  })
}

fn expect_report(command: Str, expected: [u8]) {
  expect run_command(command) == CommandResult { stdout: expected.utf8_lossy() }
}

test "a splashed wall is drawn, and a query's tiles are mapped or listed" with scenarios {
  with_splashed_wall(() => {
    expect_report("show w", show_report)
    expect_report("ask w 2 --lines 3 --seed 1", map_report)
    expect_report("ask w 4 --lines 1 --detail list --seed 1", list_report)
  })
}

test "the votes of just half of the lines give no answer" with scenarios {
  expected = """
    Letter 2 of 11 is at (18, 78). Seed 1.
    Inspected 624 of 24,649 tiles (2.5%).
    At degree 4, a line can correct 75 of its 156 tiles.
    Line 1, slope 111: corrected 75 tiles, and votes for 'i'
    Line 2, slope 82: corrected 74 tiles, and votes for 'i'
    Line 3, slope 91: too damaged to correct, so it has no vote
    Line 4, slope 63: too damaged to correct, so it has no vote

    No answer: no letter has a majority of the 4 lines.
    """
  with_splashed_wall(() => {
    expect run_command("ask w 2 --lines 4 --detail brief --seed 1")
      == CommandResult { exit_code: 1, stdout: "{expected}\n{report.caution}\n" }
  })
}

test "a splashed wall reads with gaps, and refuses a forgery that's too long" with scenarios {
  summary = "Answered 4 of 11 letters, and put ░ where there was no majority. Seed 1."
  with_splashed_wall(() => {
    expect run_command("read w --seed 1")
      == CommandResult { exit_code: 1, stdout: "░░░\ttr░░░i░\n\n{summary}\n{report.caution}\n" }
    expect run_command("forge w 'Sic transit gloria' --seed 1")
      == refused("the inscription has only 11 letters")
  })
}
