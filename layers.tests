import system { FakeDisk }

with Fs, Disk, FileInfo, FileControl = FakeDisk.new()

fn add_file(path: Str, user: Int, group: Int) {
  Fs.files[path] = []
  file_details.chown(system.any_path(path), user, group)
}

fn scan(layers: [Text]) -> List<Id> { used_ids(layers).keys().sorted() }

test "owners and groups are pooled from every layer, at any depth" {
  add_file("base/etc/shadow", 0, 42)
  add_file("base/home/ann/.hidden", 1000, 1001)
  add_file("app/.wh.removed", 33, 0xffff_fffe)
  add_file("unlisted/file", 7, 7)
  expect scan(["base", "app"]) == [0, 33, 42, 1000, 1001, 0xffff_fffe]
  expect scan(["app", "app/", "./base/../app"]) == [0, 33, 0xffff_fffe]
  expect scan([]).is_empty()
}

test "folders count, including the layer's own" {
  io.make_folders("layer/empty")
  file_details.chown("layer", 1, 2)
  file_details.chown("layer/empty", 3, 4)
  expect scan(["layer"]) == [1, 2, 3, 4]
}

test "a link in a layer counts as itself, and isn't followed" {
  add_file("outside/secret", 666, 666)
  io.make_folders("layer")
  for at, target in ["/here/outside", "/here/outside/secret", "/nowhere", "/here/layer"] {
    Fs.user = 10 + at
    file_details.make_symlink(system.any_path(target), "layer/link{at}")
  }

  expect scan(["layer"]) == [0, 10, 11, 12, 13]
}

test "a layer may be named by a link" {
  add_file("diff/file", 5, 6)
  file_details.make_symlink("/here/diff", "short")
  expect scan(["short"]) == [0, 5, 6]
}

test "a layer that's missing or isn't a folder fails the scan" {
  add_file("good/file", 1, 1)
  expect scan(["good", "gone"]) fails io.Error { path: "gone", reason: :missing, .. }
  expect scan(["good/file"]) fails io.Error { path: "good/file", reason: :not_folder, .. }
  expect scan([""]) fails io.Error { .. }
}

test "a folder that can't be listed fails the scan" {
  add_file("layer/private/key", 9, 9)
  file_details.chmod("layer/private", 0)
  expect scan(["layer"]) fails io.Error { path: "layer/private", reason: :denied, .. }
}

test "a folder that can be listed but not searched fails the scan" {
  add_file("layer/private/key", 9, 9)
  file_details.chmod("layer/private", 0o400)
  expect scan(["layer"]) fails io.Error { path: "layer/private/key", reason: :denied, .. }
}

test "a file that can't be read still counts" {
  add_file("layer/shadow", 0, 42)
  file_details.chmod("layer/shadow", 0)
  expect scan(["layer"]) == [0, 42]
}

test "a file that goes between its listing and its lookup fails the scan" {
  add_file("layer/file", 1, 1)
  FileInfo.stat.answer_next(:failed(:missing))
  expect scan(["layer"]) fails io.Error { path: "layer/file", reason: :missing, .. }
}

test "a layer whose own folder can't be listed fails the scan" {
  add_file("layer/file", 1, 1)
  FileInfo.read_folder.answer_next(:failed(:other))
  expect scan(["layer"]) fails io.Error { path: "layer", reason: :other, .. }
}

test "a scan that's out of time fails" {
  add_file("layer/file", 1, 1)
  expect tasks.limit_waits(0s, () => scan(["layer"])) fails io.Error { reason: :canceled, .. }
}

test "whatever the disk does, a scan finds every ID or fails" {
  add_file("base/a/b/file", 1, 2)
  add_file("base/z", 3, 4)
  add_file("app/file", 5, 6)
  changes = Fs.changes_tried

  found: List<Id>? = simulate(() => some(scan(["base", "app"])) catch _ { none })

  if found is some(ids) { expect ids == [0, 1, 2, 3, 4, 5, 6] }
  expect Fs.changes_tried == changes
}
