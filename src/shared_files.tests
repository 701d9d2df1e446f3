import system { FakeDisk }
import unix { FakeProcess }
import ./ownership { read_authored }

with Process = FakeProcess.new(), Fs, Disk, FileInfo, FileControl = FakeDisk.new()

test "the largest file that's saved reads back, and a larger one isn't saved" {
  folder = io.Folder.open_or_create("shared")
  var contents = List.filled(max_file_bytes, u8(0))
  publish(folder, "largest", contents)
  expect read_authored(folder, "largest").contents.size == max_file_bytes

  contents.push(0)
  expect publish(folder, "larger", contents) fails io.Error { reason: :too_large, .. }
  expect folder.list_names() == ["largest"]
}

test "an account's own leftover drafts are cleared away, and nothing else is" {
  folder = io.Folder.open_or_create("shared")
  (Process.own_user, Fs.user) = (1006, 1006)
  for name in [".draft-1001-planted", ".draft-1006"] { folder.save_new(name, []) }

  (Process.own_user, Fs.user) = (1001, 1001)
  for name in [".draft-1001", new_draft_name(folder), ".draft-notes"] { folder.save_new(name, []) }
  publish(folder, "saved", [])
  expect folder.list_names() == [".draft-1001-planted", ".draft-1006", ".draft-notes", "saved"]
}
