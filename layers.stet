// Finds the owners and groups that the files in layer folders have.

import file_details
import file_trees
import io
import system
import tasks
import unix
import ./spans { Id }

spec fn is_owner(id: Id, metadata: unix.Metadata) -> Bool {
  id == metadata.user or id == metadata.group
}

// A lookup has given this ID as the owner or the group of a layer's folder, or of an entry below
// it.
spec fn was_seen(id: Id) -> Bool {
  (any file_details.metadata_of<io.Folder>(_) returned metadata { is_owner(id, metadata) })
    or any file_trees.metadata_of(_) returned some(metadata) { is_owner(id, metadata) }
}

// Returns the owner and the group of each layer's folder and of everything below it. A layer's own
// path may be a link, but a link inside a layer counts as itself, and isn't followed.
pub fn used_ids(layers: [Text]) -> Set<Id> fails io.Error {
  claim if succeeds {
    every id: Id { result.has(id) == was_seen(id) }
  }

  var ids = Set<Id>()

  // Looking up a file blocks the caller's thread, so a task for each layer would gain nothing.
  for layer in layers {
    invariant every id: Id { ids.has(id) == was_seen(id) }

    add_layer(edit ids, system.any_path(layer))
  }

  ids
}

fn add_layer(edit ids: Set<Id>, layer: Path) fails io.Error {
  claim if succeeds {
    every id: Id { ids.has(id) == ((old ids).has(id) or was_seen(id)) }
  }

  folder = io.Folder.open_to_read(layer)
  add_owners(edit ids, file_details.metadata_of(folder))

  file_trees.walk_in(folder, entry => {
    // An entry's own failure wouldn't say which layer it's in.
    add_entry(edit ids, entry) catch e {
      fail folder.error(system.decode_file_name(entry.relative_path), e.reason)
    }

    :enter
  })
}

fn add_entry(edit ids: Set<Id>, entry: file_trees.WalkEntry) fails io.Error {
  claim if succeeds {
    every id: Id { ids.has(id) == ((old ids).has(id) or was_seen(id)) }
  }

  // This lets the caller's other futures run, and lets it cancel a long scan.
  if not tasks.yield_now() { fail file_trees.error_at(entry, :canceled) }

  match entry.event {
    :found(_) => {
      // A file that has gone may only have been renamed, and then its IDs would be missed.
      metadata = file_trees.metadata_of(entry) else fail file_trees.error_at(entry, :missing)
      add_owners(edit ids, metadata)
    }
    :failed(reason) => fail file_trees.error_at(entry, reason)
    :leaving(_) => {}
  }
}

fn add_owners(edit ids: Set<Id>, metadata: unix.Metadata) {
  claim every id: Id { ids.has(id) == ((old ids).has(id) or is_owner(id, metadata)) }

  for number in [metadata.user, metadata.group] {
    // For a file whose owner isn't a valid ID, the kernel reports its overflow ID instead.
    ids.add(Id.of(number) else panic("the kernel only reports valid IDs"))
  }
}
