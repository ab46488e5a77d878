// Looks at the simulated machine's disk, and changes it behind a command's back.
import file_details
import sim
import server/scenarios { CommandResult, read_file_bytes, run_command }

pub fn contents(path: Str) -> List<u8> { read_file_bytes(path) else panic("{path} is missing") }

// Returns every file on the machine, hidden or not.
pub fn all_files() -> Map<Text, List<u8>> {
  var files = Map<Text, List<u8>>()
  scenarios.main_host().edit_disk((edit disk) => files = disk.files)
  files
}

pub fn mode_of(name: Str) -> Int {
  scenarios.main_host().edit_disk((edit disk) => {
    with Fs, Disk, FileInfo, FileControl = edit disk {
      found = file_details.metadata("./{name}", true) catch e { panic("{e}") }
      found?.mode else panic("{name} is missing")
    }
  })
}

pub fn set_mode(name: Str, mode: Int) {
  scenarios.main_host().edit_disk((edit disk) => {
    with Fs, Disk, FileInfo, FileControl = edit disk {
      file_details.chmod("./{name}", mode) catch e { panic("{e}") }
    }
  })
}

pub fn write_protect(name: Str) { set_mode(name, 0o444) }

// Makes a symbolic link, or moves one.
pub fn link(name: Path, target: Path) {
  scenarios.main_host().edit_disk((edit disk) => {
    with Fs, Disk, FileInfo, FileControl = edit disk {
      file_details.make_symlink(target, "new link") catch e { panic("{e}") }
      expect Fs.rename(:path("new link"), :path(name)) is :done
    }
  })
}

// Runs a command once for each of its file operations, with `meanwhile` just before that operation.
// `prepare` comes before each run, and `judge` gets the command's result and `meanwhile`'s.
pub fn at_each_operation<T: Plain>(
  command: Str,
  prepare: fn(),
  meanwhile: concurrent fn() -> T,
  judge: fn(CommandResult, T),
) {
  var operation = 1
  loop {
    prepare()
    (result, happened) =
      sim.pause_at_file_operation(operation, 1m, () => run_command(command), _ => meanwhile())
    judge(result, happened else break)
    operation += 1
  }

  expect operation > 1
}
