// Lists folders in such a way that a scan which is stopped at its memory limit keeps no memory.
//
// The runtime builds a listing outside the call's memory, and then copies it in. If the call
// reaches its limit during that copy, the original is never freed. So folders are only listed in
// batches, whose size is bounded, and each batch is only asked for once it's sure to fit.

import system { OpenFile, OpenMode }
import unix { Entry, FileInfo }

// A batch is what the kernel fits in 8 KiB, and takes under 20 KiB here. But a call's memory grows
// in steps of up to 64 KiB, and a whole step counts against its limit. hosts/rust/tests/memory.rs
// fails if this is too little.
const room_for_a_batch = 96 << 10

// Provide this around a walk. When the walk asks for a folder's whole listing, this reads it a
// batch at a time and joins the batches. Lookups go to the system unchanged.
pub data InBatches {}

pub InBatches is FileInfo {
  fn read_folder(self, folder: OpenFile) -> FileInfo.read_folder { all_batches(folder) }

  fn read_names(self, folder: OpenFile, start: Bool) -> FileInfo.read_names {
    next_batch(folder, start)
  }

  // A walk doesn't call this. The real one can open a folder in order to change it, so if it were
  // passed on, the compiler could no longer check that the library only reads files.
  fn open_parent(self, _path: Path, _how: OpenMode) -> FileInfo.open_parent { :failed(:denied) }

  forward stat, stat_of, id_of, read_link_in, disk_space, get_attribute
  forward read_attributes, check_access, has_writer_in, real_path_of, take_cause, forget_causes
  forward are_new_files_private
}

fn all_batches(folder: OpenFile) -> FileInfo.read_folder {
  // A listing is never cut short, whether by a failure or otherwise, and loses no name.
  claim if result is :ok(entries) {
    (last FileInfo.read_names returned :ok(rest) and rest.is_empty())
      and every FileInfo.read_names(_, _) returned answer {
        answer is :ok(batch) and every entry in batch { entries.has(entry) }
      }
  }

  var entries = List<Entry>()
  loop {
    match take next_batch(folder, start: entries.is_empty()) {
      :ok(batch) => {
        if batch.is_empty() { return :ok(entries) }
        entries.append(batch)
      }
      :failed(reason) => return :failed(reason)
    }
  }
}

fn next_batch(folder: OpenFile, start: Bool) -> FileInfo.read_names {
  stop_unless_room(room_for_a_batch)
  FileInfo.read_names(folder, start)
}

// A call can't ask how much of its limit is left. So this takes the bytes, which aborts the call if
// they don't fit, and gives them straight back.
fn stop_unless_room(bytes: Size) {
  var room = List<u8>()
  room.reserve(bytes)
}
