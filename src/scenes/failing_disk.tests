// A save that's cut short or fails leaves the old mosaic or the new one, and its message is true.
import system { FakeDisk }
import server/scenarios { check_all_or_nothing, read_file_bytes, run_command, write_file }
import ../header { Flaw }
import ../main { quick_restore, with_mosaic, with_one_wrong_tile }
import ./helpers/disk { all_files, contents }
import ./helpers/printed { refused, wont_replace }

test "whatever fails during a build, the mosaic is the old one or the new one" with scenarios {
  with_mosaic(() => check_all_or_nothing("build m Veni"))
}

test "whatever fails during vandalism, it's done wholly or not at all" with scenarios {
  with_mosaic(() => check_all_or_nothing("splash m --seed 1"))
}

test "whatever fails, an output is saved wholly or not at all" with scenarios {
  set_time_limit(120s)
  name = each("new", "old")
  with_mosaic(() => {
    expect run_command("build old Veni").exit_code == 0
    check_all_or_nothing("splash m --seed 1 --output {name}")
  })
}

type Shortage = full_disk | size_limit

// Expects a command that has no room for its mosaic to fail with no report, and to change no file.
fn expect_no_room(command: Str, shortage: Shortage) {
  before = all_files()
  scenarios.main_host().edit_disk((edit disk) => match shortage {
    :full_disk => disk.free_bytes = 4096
    :size_limit => disk.max_file_size = 4096
  })

  result = run_command(command)
  expect result.exit_code == 2 and result.stdout.is_empty() and all_files() == before
  expect result != refused(wont_replace("--output"))
}

test "a restoration that can't be saved has no report, and changes nothing" with scenarios {
  set_time_limit(120s)
  shortage = each(Shortage.all)
  with_one_wrong_tile(() => expect_no_room(quick_restore, shortage))
}

test "an output that can't be saved has no report, and leaves no file" with scenarios {
  shortage = each(Shortage.all)
  with_mosaic(() => expect_no_room("scratch m --output out", shortage))
}

test "a limit on the size of files isn't blamed on the mosaic" with scenarios {
  command = each("scratch m", "build m Veni", "build fresh Veni")
  with_mosaic(() => {
    before = contents("m")
    scenarios.main_host().edit_disk((edit disk) => disk.max_file_size = 4096)
    expect run_command(command)
      == refused("the mosaic can't be saved within this system's limit on the size of a file")
    expect contents("m") == before and read_file_bytes("fresh") is none
  })
}

type DiskTrouble = size_limit(u16) | free_space(u16) | failing_call(CallNumber) | denied
type CallNumber = Int where 0 <= it < 40

test "no trouble with the disk is reported as a flaw in a sound mosaic" (trouble: DiskTrouble)
    with scenarios {
  set_time_limit(120s)
  with_mosaic(() => {
    for command in ["ask m 1", "read m", "show m", "scratch m", "build m Veni", "build new Veni"] {
      scenarios.main_host().edit_disk((edit disk) => match trouble {
        :size_limit(bytes) => disk.max_file_size = bytes
        :free_space(bytes) => disk.free_bytes = bytes
        :failing_call(number) => disk.failing_calls = [number]
        :denied => disk.denied = ["m", "new"]
      })

      result = run_command(command)
      expect result.exit_code == if result.stderr.is_empty() { 0 } else { 2 }
      expect result != refused(wont_replace("build"))
      for flaw in Flaw.all { expect not result.stderr.contains(flaw.message) }
    }
  })
}

const may_be_saved =
  "the system reported an error. The mosaic may have been saved, and should be checked before "
    + "trying again"

test "a save whose last sync fails says that it may have been saved" with scenarios {
  with_mosaic(() => {
    expect run_command("build b 'Other text'").exit_code == 0
    scenarios.main_host().edit_disk((edit disk) => disk.syncs_before_failure = 1)
    result = run_command("scratch m --seed 1 --output b")
    scenarios.main_host().edit_disk((edit disk) => disk.syncs_before_failure = none)
    expect run_command("read b").stdout.starts_with("Carpe diem\n")
    expect result == refused("\"b\": {may_be_saved}")
  })
}

// Runs a command with the first call of some kind failing, then the second, and so on until it
// makes too few. The exit code and the message have to be true to what became of the files.
fn expect_honest_failures(command: Str, fail_call: nonblocking fn(edit FakeDisk, Size)) {
  expect run_command("build old Veni").exit_code == 0
  names = ["m", "old", "new"]
  before = names.map(name => read_file_bytes(name))
  expect run_command(command).exit_code == 0
  saved = names.map(name => read_file_bytes(name))

  var number = 0, has_failed_late = false
  loop {
    for i, name in names {
      if before[i] is some(bytes) { write_file(name, bytes) } else { scenarios.remove_file(name) }
    }

    scenarios.main_host().edit_disk((edit disk) => fail_call(edit disk, number))
    result = run_command(command)
    is_last = scenarios.main_host().edit_disk((edit disk) => clear_faults(edit disk))
    after = names.map(name => read_file_bytes(name))
    if result.exit_code == 0 {
      expect after == saved
    } else {
      expect result.exit_code == 2 and result.stdout.is_empty()
      expect after == before or (after == saved and result.stderr.contains(may_be_saved))
      if after != before { has_failed_late = true }
    }

    if is_last { break }
    number += 1
  }

  expect has_failed_late
}

// Clears a disk's faults, and returns true if the one that was set never came about.
fn clear_faults(edit disk: FakeDisk) -> Bool {
  is_unmet = not disk.failing_calls.is_empty()
    or (disk.syncs_before_failure is not none and not disk.has_met_fault)
  (disk.failing_calls, disk.syncs_before_failure, disk.has_met_fault) = ([], none, false)
  is_unmet
}

test "whichever file call fails, a command changes no mosaic or says that it may have"
    with scenarios {
  set_time_limit(120s)
  command = each(
    "build m Ave",
    "build new Ave",
    "scratch m --seed 1",
    "splash m --seed 1 --output old",
    "repaint m --seed 1 --output new",
    "forge m Ave --seed 1 --output ./m",
  )
  with_mosaic(() => {
    expect_honest_failures(command, (edit disk, number) => disk.failing_calls = [number])
  })
}

// A pass is too slow to make for every file call.
test "whichever sync fails, restoring changes no mosaic or says that it may have" with scenarios {
  set_time_limit(120s)
  with_one_wrong_tile(() => {
    expect_honest_failures(quick_restore, (edit disk, number) => disk.syncs_before_failure = number)
  })
}
