import system { FakeDisk }
import unix { FakeProcess }

with Process = FakeProcess.new(), Fs, Disk, FileInfo, FileControl = FakeDisk.new()

test "the largest file that's saved reads back, and a larger one isn't saved" {
  folder = io.Folder.open_or_create("shared")
  var contents = List.filled(max_file_bytes, u8(0))
  publish(folder, "largest", contents)
  expect read_authored(folder, "largest").contents.size == max_file_bytes

  contents.push(0)
  expect publish(folder, "larger", contents) fails io.Error { reason: :too_large, .. }
  expect folder.list_names() == ["largest"]
}
