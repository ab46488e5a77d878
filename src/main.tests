// Starts the real main on a simulated machine. The tests that do so are in scenes/, by subject.
import server/scenarios { run_command, write_file }
import ./scenes/helpers/disk { contents }

// Runs a test's commands on a machine where the mosaic `m` says "Carpe diem".
pub fn with_mosaic(scene: fn()) {
  scenarios.run(main, autostart: false, files: [("notes", "precious")], () => {
    expect run_command("build m 'Carpe diem'").exit_code == 0
    scene()
  })
}

// Of the restorations that have something to save, this is the quickest.
pub const quick_restore = "restore m --lines 1 --seed 1"

pub fn with_one_wrong_tile(scene: fn()) {
  with_mosaic(() => {
    var bytes = contents("m")
    bytes[header.size] = 200
    write_file("m", bytes)
    scene()
  })
}
