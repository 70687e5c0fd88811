import system { FakeDisk }

with Fs, Disk, FileInfo, FileControl = FakeDisk.new()

fn add_file(path: Str, user: Int, group: Int) {
  Fs.files[path] = []
  file_details.chown(system.any_path(path), user, group)
}

fn scan(layers: [Text]) -> List<Id> { used_ids(layers).pooled().keys().sorted() }

test "owners and groups are pooled from every layer, at any depth" {
  add_file("base/etc/shadow", 0, 42)
  add_file("base/home/ann/.hidden", 1000, 1001)
  add_file("app/.wh.removed", 33, 0xffff_fffe)
  add_file("unlisted/file", 7, 7)
  expect scan(["base", "app"]) == [0, 33, 42, 1000, 1001, 0xffff_fffe]
  expect scan(["app", "app/", "./base/../app"]) == [0, 33, 0xffff_fffe]
  expect scan([]).is_empty()
}

test "owners and groups are kept apart, for the layer's own folder too" {
  add_file("layer/a", 33, 4)
  add_file("layer/b", 4, 42)
  file_details.chown("layer", 1, 2)
  expect used_ids(["layer"]) == UsedIds { users: Set.of([1, 4, 33]), groups: Set.of([2, 4, 42]) }
}

test "folders count, including the layer's own" {
  io.make_folders("layer/empty")
  file_details.chown("layer", 1, 2)
  file_details.chown("layer/empty", 3, 4)
  expect scan(["layer"]) == [1, 2, 3, 4]
}

test "a link in a layer counts as itself, and isn't followed" {
  add_file("outside/secret", 666, 666)
  io.make_folders("layer")
  for at, target in ["/here/outside", "/here/outside/secret", "/nowhere", "/here/layer"] {
    Fs.user = 10 + at
    file_details.make_symlink(system.any_path(target), "layer/link{at}")
  }

  expect scan(["layer"]) == [0, 10, 11, 12, 13]
}

test "a layer may be named by a link" {
  add_file("diff/file", 5, 6)
  file_details.make_symlink("/here/diff", "short")
  expect scan(["short"]) == [0, 5, 6]
}

test "a layer's path means its own bytes, even where std would take them for an escape" {
  // In std's paths, this character stands for the one byte, which isn't UTF-8.
  byte = u8(each(0x80..=0xff))
  layer = system.decode_file_name([byte])
  add_file("{system.decode_file_name(layer.bytes)}/file", 1, 2)
  add_file("{layer}/file", 666, 666)
  expect scan([layer]) == [0, 1, 2]
}

test "a layer that's missing or isn't a folder fails the scan" {
  add_file("good/file", 1, 1)
  expect scan(["good", "gone"]) fails io.Error { path: "gone", reason: :missing, .. }
  expect scan(["good/file"]) fails io.Error { path: "good/file", reason: :not_folder, .. }
  expect scan([""]) fails io.Error { .. }
}

test "a folder that can't be listed fails the scan" {
  add_file("layer/private/key", 9, 9)
  file_details.chmod("layer/private", 0)
  expect scan(["layer"]) fails io.Error { path: "layer/private", reason: :denied, .. }
}

test "a folder that can be listed but not searched fails the scan" {
  add_file("layer/private/key", 9, 9)
  file_details.chmod("layer/private", 0o400)
  expect scan(["layer"]) fails io.Error { path: "layer/private/key", reason: :denied, .. }
}

test "a file that can't be read still counts" {
  add_file("layer/shadow", 0, 42)
  file_details.chmod("layer/shadow", 0)
  expect scan(["layer"]) == [0, 42]
}

test "a file that goes between its listing and its lookup fails the scan" {
  add_file("layer/file", 1, 1)
  FileInfo.stat.answer_next(:failed(:missing))
  expect scan(["layer"]) fails io.Error { path: "layer/file", reason: :missing, .. }
}

test "a layer whose own folder can't be listed fails the scan" {
  add_file("layer/file", 1, 1)
  FileInfo.read_names.answer_next(:failed(:other))
  expect scan(["layer"]) fails io.Error { path: "layer", reason: :other, .. }
}

test "a scan that's out of time fails" {
  add_file("layer/file", 1, 1)
  expect tasks.limit_waits(0s, () => scan(["layer"])) fails io.Error { reason: :canceled, .. }
}

test "whatever the disk does, a scan finds every ID or fails" {
  add_file("base/a/b/file", 1, 2)
  add_file("base/z", 3, 4)
  add_file("app/file", 5, 6)
  changes = Fs.changes_tried

  found: List<Id>? = simulate(() => some(scan(["base", "app"])) catch _ { none })

  if found is some(ids) { expect ids == [0, 1, 2, 3, 4, 5, 6] }
  expect Fs.changes_tried == changes
}

type Kind = folder | file | pipe | mounted_folder | link | hard_link

// A node's `parent` chooses among the folders so far, and a link's `target` among all the nodes.
data Node { kind: Kind, parent: u8, target: u8, name: u8 }

// Each name gets a number after it, so that no two are the same. The last one isn't UTF-8.
const names: List<List<u8>> = [['a'], ['.'], ['.', '.'], ['.', 'w', 'h', '.'], [' ', '\n'], [0xff]]

// The scan is given the first two, so a link can lead to the other layer, or out of both.
const tops: List<Text> = ["base", "app", "outside"]

// Builds the nodes on the disk, and returns the IDs that it put in the layers. All but a hard link
// get an owner and a group of their own, so that missing any one shows.
fn plant(nodes: [Node]) -> List<Id> {
  var folders = List<Text>(), files = List<Text>(), owners = Map<Text, Id>()
  for top in tops {
    io.make_folders(system.any_path(top))
    folders.push(top)
    owners[top] = give_away(top, owners.size)
  }

  for at, node in nodes {
    name = system.decode_file_name(names[node.name % names.size])
    path = "{folders[Int(node.parent) % folders.size]}/{name}{at}"
    place = system.any_path(path)
    match node.kind {
      :folder | :mounted_folder => {
        io.make_folders(place)
        if node.kind is :mounted_folder { Fs.mount(path) }
        folders.push(path)
      }
      :file => {
        io.save(place, "")
        files.push(path)
      }
      :pipe => file_details.make_pipe(place, 0o600)
      :link => {
        target = owners.keys()[Int(node.target) % owners.size]
        file_details.make_symlink(system.any_path("/here/{target}"), place)
      }
      :hard_link => {
        if files.is_empty() { continue }
        target = files[Int(node.target) % files.size]
        file_details.make_hard_link(
          system.any_path(target),
          place,
        ) catch io.Error { reason: :cross_device, .. } {
          continue
        }

        owners[path] = owners[target]
        continue
      }
    }

    owners[path] = give_away(path, owners.size)
  }

  var ids = Set<Id>()
  for path, user in owners {
    if not path.starts_with("outside") { ids.extend([user, user + 1]) }
  }

  ids.keys().sorted()
}

// Gives the path itself, even if it's a link, to the nth user and the group after it.
fn give_away(path: Str, nth: Int) -> Id {
  user = 100 + 3 * nth
  file_details.set_metadata(io.Folder.open_to_edit("."), path, user: user, group: user + 1)
  Id(user)
}

// Shares nothing with the scan: it goes by whole paths, and uses neither handles nor std's walk.
fn walk_by_paths(layers: [Text]) -> List<Id> {
  var ids = Set<Id>(), waiting = copy layers
  while waiting.pop() is some(path) {
    metadata = file_details.metadata(system.any_path(path), follow: false) else panic("it's listed")
    ids.extend([Id(metadata.user), Id(metadata.group)])
    if metadata.kind is :folder {
      for name in io.list_names(system.any_path(path)) { waiting.push("{path}/{name}") }
    }
  }

  ids.keys().sorted()
}

test "a scan of drawn trees finds what was planted, and what a plain walk finds" (
  nodes: List<Node>,
) {
  planted = plant(nodes)
  changes = Fs.changes_tried

  expect scan(["base", "app"]) == planted

  // Each planted owner comes just before its group.
  found = used_ids(["base", "app"])
  expect found.users.keys().sorted() == planted.chunks(2).map(pair => pair[0])
  expect found.groups.keys().sorted() == planted.chunks(2).map(pair => pair[1])
  expect Fs.changes_tried == changes and Fs.open_count() == 0
  for top in tops { expect scan([top]) == walk_by_paths([top]) }
}

// The test below scans once for each call that a scan makes, so its trees are kept small.
type FewNodes = List<Node> where it.size <= 12

test "whichever call to the disk fails, a scan misses nothing or names the layer" (
  nodes: FewNodes,
) {
  planted = plant(nodes)

  var good_calls = 0
  while Fs.failing_calls.is_empty() {
    Fs.failing_calls = [good_calls]
    good_calls += 1
    found = scan(["base", "app"]) catch e {
      expect Fs.failing_calls.is_empty() and Fs.open_count() == 0
      expect e.path.cut('/').0 is "base" | "app"
      continue
    }

    // Either the scan ended before the failing call, which also ends the loop, or that was a
    // listing, which std's walk tries again.
    expect found == planted
  }
}

test "a file's lookup fails the scan with its own reason, whatever that is" {
  add_file("layer/file", 1, 1)
  reason = each(system.FsError.all)
  FileInfo.stat.answer_next(:failed(reason))
  expect scan(["layer"]) fails io.Error { path: "layer/file", reason: given, .. }
    and given == reason
}

test "a subfolder's lookup fails the scan too, unless the folder has gone" {
  add_file("layer/folder/file", 1, 1)
  reason = each(system.FsError.all)

  // std's walk takes this for a folder that was removed, and doesn't report it. See NOTES.md.
  if reason is :missing { return }

  FileInfo.stat.answer_next(:failed(reason))
  expect scan(["layer"]) fails io.Error { path: "layer/folder", reason: given, .. }
    and given == reason
}
