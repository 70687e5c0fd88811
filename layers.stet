// Finds the owners and groups that the files in layer folders have.

import file_details
import file_trees
import io
import system { Disk }
import tasks
import unix { FileInfo }
import ./listing
import ./spans { Id }

pub data UsedIds { users: Set<Id>, groups: Set<Id> }

fn UsedIds.empty() -> UsedIds { UsedIds { users: Set(), groups: Set() } }

pub fn UsedIds.pooled(take self) -> Set<Id> {
  claim every id: Id {
    result.has(id) == ((old @users).has(id) or (old @groups).has(id))
  }

  (take @users).union(@groups)
}

// Returns the owner and the group of each layer's folder and of everything below it. A layer's own
// path may be a link, but a link inside a layer counts as itself, and isn't followed.
pub fn used_ids(layers: [Text]) -> UsedIds fails io.Error {
  claim if succeeds { have_gained_what_was_seen(result, UsedIds.empty()) }

  // No layer is left out, and no entry's failure is passed over.
  claim if succeeds {
    every layer in layers { add_layer(layer: path_of(layer)) returned _ }
  }

  claim if succeeds { add_entry never failed }

  // It goes nowhere but into the layers that it's given.
  claim before add_layer(_, path) {
    any layer in layers { path == path_of(layer) }
  }

  claim never uses files except [add_layer]
  claim never panics

  var ids = UsedIds.empty()

  // Looking up a file blocks the caller's thread, so a task for each layer would gain nothing.
  for layer in layers { add_layer(edit ids, path_of(layer)) }

  ids
}

// In a Path, some private-use characters stand for bytes that aren't UTF-8. In a caller's text they
// stand for themselves, so they have to be escaped.
fn path_of(layer: Str) -> Path { system.any_path(system.decode_file_name(layer.bytes)) }

fn add_layer(edit ids: UsedIds, layer: Path) fails io.Error {
  claim if succeeds { have_gained_what_was_seen(ids, old ids) }

  // The layer's own folder is both looked up and walked.
  claim if succeeds {
    any io.Folder.open_to_read(path) returned top {
      path == layer
        and file_details.metadata_of<io.Folder>(top) returned _
        and file_trees.walk_in(top) returned _
    }
  }

  claim before io.Folder.open_to_read(path) { path == layer }
  claim never uses Disk.open except [io.Folder.open_to_read, file_trees.walk_in]

  // Only the first open goes by a path. All else is reached from an open folder, and from there the
  // system follows no link and takes no `..`.
  claim before Disk.open(at, mode, _) {
    mode is :read and (at is :below(_, _) or Disk.open never called)
  }

  claim before FileInfo.stat(at, follow) { at is :below(_, _) and not follow }

  // The others here only take what's already open. `read_folder` isn't among them, since it can
  // leak a whole listing.
  claim never uses files except [
    Disk.open,
    FileInfo.stat,
    Disk.close,
    Disk.stat_file,
    FileInfo.stat_of,
    FileInfo.read_names,
  ]

  folder = io.Folder.open_to_read(layer)
  add_owner_and_group(edit ids, file_details.metadata_of(folder))

  // Left to itself, the walk asks for each folder's whole listing at once, which leaks if the call
  // reaches its memory limit just then. This has it list in batches that are sure to fit.
  with FileInfo = listing.InBatches {} {
    file_trees.walk_in(folder, entry => {
      // Whatever an entry's kind, name or depth, it's examined, and the walk goes on below it.
      claim if succeeds { result is :enter and add_entry(entry: entry) returned _ }

      // An entry's own failure wouldn't say which layer it's in.
      add_entry(edit ids, entry) catch e {
        fail folder.error(system.decode_file_name(entry.relative_path), e.reason)
      }

      :enter
    })
  }
}

fn add_entry(edit ids: UsedIds, entry: file_trees.WalkEntry) fails io.Error {
  claim if succeeds { have_gained_what_was_seen(ids, old ids) }
  claim if succeeds { entry.event is not :failed(_) }
  claim if succeeds and entry.event is :found(_) { file_trees.metadata_of(entry) returned some(_) }

  // This lets the caller's other futures run, and lets it cancel a long scan.
  if not tasks.yield_now() { fail file_trees.error_at(entry, :canceled) }

  match entry.event {
    :found(_) => {
      // A file that has gone may only have been renamed, and then its IDs would be missed.
      metadata = file_trees.metadata_of(entry) else fail file_trees.error_at(entry, :missing)
      add_owner_and_group(edit ids, metadata)
    }
    :failed(reason) => fail file_trees.error_at(entry, reason)
    :leaving(_) => {}
  }
}

fn add_owner_and_group(edit ids: UsedIds, metadata: unix.Metadata) {
  claim have_gained(ids, old ids, id => id == metadata.user, id => id == metadata.group)

  ids.users.add(valid_id(metadata.user))
  ids.groups.add(valid_id(metadata.group))
}

// For a file whose owner isn't a valid ID, the kernel reports its overflow ID instead.
fn valid_id(number: Int) -> Id {
  Id.of(number) else panic("the kernel only reports valid IDs")
}

// Each set has what it had before and the IDs that are new to it, and no others.
spec fn have_gained(
  ids: UsedIds,
  before: UsedIds,
  is_new_user: fn(Id) -> Bool,
  is_new_group: fn(Id) -> Bool,
) -> Bool {
  (every id: Id {
    ids.users.has(id) == (before.users.has(id) or is_new_user(id))
  })
    and every id: Id {
      ids.groups.has(id) == (before.groups.has(id) or is_new_group(id))
    }
}

spec fn have_gained_what_was_seen(ids: UsedIds, before: UsedIds) -> Bool {
  have_gained(ids, before, id => was_user_seen(id), id => was_group_seen(id))
}

// A lookup of a layer's folder, or of an entry below it, has given this owner.
spec fn was_user_seen(id: Id) -> Bool {
  (any file_details.metadata_of<io.Folder>(_) returned metadata { id == metadata.user })
    or any file_trees.metadata_of(_) returned some(metadata) { id == metadata.user }
}

spec fn was_group_seen(id: Id) -> Bool {
  (any file_details.metadata_of<io.Folder>(_) returned metadata { id == metadata.group })
    or any file_trees.metadata_of(_) returned some(metadata) { id == metadata.group }
}
