// The pictures that `show` draws.
import server/scenarios { run_command }
import ../main { with_mosaic }
import ./helpers/printed { dotted_tiles }

test "a picture shows the damage, and has colours only on a terminal" with scenarios {
  with_mosaic(() => {
    scratched = dotted_tiles(run_command("scratch m --seed 1").stdout)
    piped = run_command("show m").stdout
    expect dotted_tiles(piped).has_all(scratched)
      and dotted_tiles(piped).size < scratched.size + 1500
    expect not piped.contains("\u{1b}") and piped.contains("157 by 157 tiles hide 10 letters.")

    shown = run_command("TERM=xterm-256color show m", has_terminal: true).stdout
    expect shown.count("▀") == 79 * 40 and shown.contains("every second tile")
  })
}

test "a picture has every tile only if the window is wide enough" with scenarios {
  (columns, cells) = each((156, 79 * 40), (157, 157 * 79))
  with_mosaic(() => {
    command = scenarios.start_command("TERM=xterm-256color show m", has_terminal: true)
    command.resize(columns, 24)
    expect command.wait_for_exit(1s) == 0
    expect command.stdout().count("▀") == cells
    expect command.stdout().contains("every second tile") == (columns < 157)
  })
}
