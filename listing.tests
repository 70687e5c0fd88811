import io
import system { FakeDisk }

with Fs, Disk, FileInfo, FileControl = FakeDisk.new()

fn batch_of(names: [Text]) -> FileInfo.read_names {
  :ok(names.map(name => Entry { name: copy name.bytes, kind: :file }))
}

test "a listing starts from the folder's first name, and joins batches until one is empty" {
  folder = io.Folder.open_to_read(".")
  for batch in [batch_of(["b", "c"]), batch_of(["a"]), batch_of([])] {
    FileInfo.read_names.answer_next(batch)
  }

  expect all_batches(folder.handle) is :ok(entries)
    and entries.map(entry => entry.text()) == ["b", "c", "a"]
  expect FileInfo.read_names.calls.map(call => call.args.start) == [true, false, false]
}

test "a listing that fails part of the way fails as a whole" {
  folder = io.Folder.open_to_read(".")
  reason = each(system.FsError.all)
  FileInfo.read_names.answer_next(batch_of(["a"]))
  FileInfo.read_names.answer_next(:failed(reason))
  expect all_batches(folder.handle) is :failed(given) and given == reason
}
