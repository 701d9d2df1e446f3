// Helpers that run a command on the simulated machine, and look at or meddle with its files.
import file_details
import io
import server/scenarios { CommandResult, main_host, read_file, run_command, write_file }

// Runs a command that has to succeed, and returns what it prints.
pub fn ok(command: Str) -> Text {
  result = run_command("job {command}")
  expect (result.exit_code, result.stderr) == (0, "")
  result.stdout
}

pub fn expect_failure(command: Str, exit_code: Int, message: Str) {
  expect run_command("job {command}")
    == CommandResult { exit_code, stderr: "approvals: {message}\n" }
}

pub fn mode_of(path: Path) -> Int? {
  main_host().run_function(() => file_details.metadata(path, follow: false)?.mode catch _ { none })
}

pub fn all_files() -> Map<Text, List<u8>> { main_host().edit_disk(disk => copy disk.files) }

pub fn restore_files(files: Map<Text, List<u8>>) {
  main_host().edit_disk(disk => { disk.files = files })
}

pub fn rewrite(path: Str, replacing: Str, by: Str) {
  contents = read_file(path) else panic("no such file")
  write_file(path, contents.replace(replacing, by))
}

pub fn move_file(from: Path, to: Path) {
  main_host().run_function(() => io.rename(from, to) catch e { panic("{e}") })
}

pub fn remove_file(path: Str) {
  main_host().edit_disk(disk => { _ = disk.files.swap_remove(path) })
}

pub fn make_link(target: Path, at: Path) {
  main_host().run_function(() => file_details.make_symlink(target, at) catch e { panic("{e}") })
}

pub fn deny(paths: List<Text>) {
  main_host().edit_disk(disk => { disk.denied = paths })
}
