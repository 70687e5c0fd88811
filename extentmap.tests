import file_details
import system { FakeDisk }
import ./helpers { described }

const subordinate = HostRange { start: 100_000, count: 65_536 }
const every_host_id = HostRange { start: 0, count: 0xffff_ffff }

fn set_of(ids: [Id]) -> Set<Id> { Set.of(ids) }

test "extents take consecutive host IDs, and merged gaps count as waste" {
  map = fit_ids(set_of([65534, 0, 1, 5, 1000, 1001]), subordinate, 3)
  expect described(map) == "(0, 100000, 6) (1000, 100006, 2) (65534, 100008, 1) wastes 3"
}

test "no IDs give an empty map, even with no host IDs" {
  expect fit_ids(set_of([]), HostRange { start: 7, count: 0 }, 1)
    == IdMap { extents: [], wasted: 0 }
}

test "a range of exactly the needed size is enough, and one less isn't" {
  ids = set_of([0, 9, 500])
  expect fit_ids(ids, HostRange { start: 1, count: 11 }, 2).wasted == 8
  expect fit_ids(ids, HostRange { start: 1, count: 10 }, 2) fails HostRangeTooSmall {
    needed: 11,
    available: 10,
  }
}

expect "{HostRangeTooSmall { needed: 11, available: 10 }}"
  == "too few host IDs: 11 needed, 10 available"

test "one extent can hold every ID" {
  ends = set_of([0, 0xffff_fffe])
  map = fit_ids(ends, every_host_id, 1)
  expect described(map) == "(0, 0, 4294967295) wastes 4294967293"
  expect fit_ids(ends, subordinate, 1) fails HostRangeTooSmall { needed: 0xffff_ffff, .. }
}

test "the highest host ID can be used" {
  map = fit_ids(set_of([3, 8]), HostRange { start: 0xffff_fffd, count: 2 }, 2)
  expect described(map) == "(3, 4294967293, 1) (8, 4294967294, 1) wastes 0"
}

test "layers are scanned and fitted" with Fs, Disk, FileInfo, FileControl = FakeDisk.new() {
  io.make_folders("base/www")
  io.make_folders("app/home")
  file_details.chown("base/www", 33, 4)
  file_details.chown("app/home", 1000, 1000)

  map = fit_layers(["base", "app"], subordinate, 3)
  expect described(map) == "(0, 100000, 5) (33, 100005, 1) (1000, 100006, 1) wastes 3"
  expect fit_layers(
    ["base", "app"],
    HostRange { start: 1, count: 1000 },
    1,
  ) fails HostRangeTooSmall { needed: 1001, available: 1000 }
  expect fit_layers(["base", "gone"], subordinate, 3) fails io.Error { reason: :missing, .. }
}

// Bit n of a mask stands for ID n.
const mask_bits = 8

fn ids_in(mask: Int) -> List<Id> {
  var ids = List<Id>()
  for id in 0..mask_bits {
    if (mask >> id) & 1 == 1 { ids.push(Id(id)) }
  }

  ids
}

// Knows nothing of gaps: it tries every set of IDs that a map could hold.
fn least_waste(used: Int, limit: Int) -> Int {
  var least = mask_bits
  for mapped in 0..1 << mask_bits {
    run_starts = mapped & ~(mapped << 1)
    if mapped & used == used and ids_in(run_starts).size <= limit {
      least = min(least, ids_in(mapped & ~used).size)
    }
  }

  least
}

test "the waste is what a search of every map finds, for every set of small IDs" {
  for used in 0..1 << mask_bits {
    for limit in 1..=4 {
      expect fit_ids(set_of(ids_in(used)), subordinate, limit).wasted == least_waste(used, limit)
    }
  }
}
