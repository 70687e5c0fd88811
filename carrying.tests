// Tests carrying a map over to the next version of an image, by giving its entries back as pins.

import system { FakeDisk }
import ./extentmap { IdMap, MapRequest, fit_ids, fit_pinned_ids, fit_rootless }
import ./helpers {
  SmallId, SmallLimit, Triple, base_owners, described, ids_from, make_layer, pinned_map, request_of,
}
import ./pins { Pin }
import ./spans { Id, Limit }

with Fs, Disk, FileInfo, FileControl = FakeDisk.new()

// The user map that rootless.tests fits over `base_owners`.
const old_users: List<Triple> = [(0, 1000, 1), (33, 100_000, 69), (65_534, 100_069, 1)]

fn with_entries_pinned(request: MapRequest, map: IdMap) -> MapRequest {
  MapRequest {
    ..request,
    pins: map.extents.map(entry => Pin {
      container_start: entry.container_start,
      host_start: entry.host_start,
      count: entry.count,
    }),
  }
}

test "an old map's entries stay where they are, and new IDs come after them" {
  ids: List<Id> = [0, 1, 5, 8, 33, 101, 65_534]
  request = request_of(100_000, 65_536, [
    (0, 1000, 1),
    (1, 100_000, 1),
    (8, 100_001, 1),
    (33, 100_002, 1),
    (65_534, 100_003, 1),
  ])

  expect pinned_map(ids, request, 7)
    == "(0, 1000, 1) (1, 100000, 1) (5, 100004, 1) (8, 100001, 1) (33, 100002, 1) "
      + "(101, 100005, 1) (65534, 100003, 1) wastes 0"
  expect pinned_map(ids, request, 6) == "the limit is too low: 7 entries needed, 6 allowed"
}

test "the least limit is the most wasteful, and one more entry may do instead of a longer range" {
  ids: List<Id> = [101, 65_534]
  pins: List<Triple> = [(0, 1000, 1), (1, 100_000, 1), (8, 100_001, 1), (33, 100_002, 1)]
  kept = "(0, 1000, 1) (1, 100000, 1) (8, 100001, 1) (33, 100002, 1)"
  long = request_of(100_000, 65_536, pins)
  expect pinned_map(ids, long, 4) == "the limit is too low: 5 entries needed, 4 allowed"
  expect pinned_map(ids, long, 5) == "{kept} (101, 100003, 65434) wastes 65432"
  expect pinned_map(ids, long, 6) == "{kept} (101, 100003, 1) (65534, 100004, 1) wastes 0"

  short = request_of(100_000, 5, pins)
  expect pinned_map(ids, short, 5) == "too few host IDs: 65434 needed, 2 available"
  expect pinned_map(ids, short, 6) == pinned_map(ids, long, 6)
}

test "pins may fill the range, and then no IDs are available" {
  request = request_of(100_000, 70, old_users)
  expect pinned_map([0, 33, 101, 65_534], request, 4)
    == "(0, 1000, 1) (33, 100000, 69) (65534, 100069, 1) wastes 0"
  expect pinned_map([0, 33, 101, 999, 65_534], request, 4)
    == "too few host IDs: 1 needed, 0 available"
}

test "both maps are carried over to an image that has gained a layer" {
  make_layer("layer", base_owners)
  make_layer("added", [(50, 6), (999, 999), (1005, 999)])

  maps = fit_rootless(
    ["layer", "added"],
    request_of(100_000, 65_536, old_users),
    request_of(200_000, 65_536, [(0, 100, 1), (4, 200_000, 5), (42, 200_005, 1)]),
    4,
  )

  expect described(maps.users)
    == "(0, 1000, 1) (33, 100000, 69) (999, 100070, 7) (65534, 100069, 1) wastes 5"
  expect described(maps.groups)
    == "(0, 100, 1) (4, 200000, 5) (42, 200005, 1) (999, 200006, 1) wastes 0"
}

test "however an image grows, no ID moves on the host, and no host ID is given twice" (
  versions: List<List<SmallId>>,
  own_id: SmallId,
  count: SmallId,
  room: SmallLimit,
) {
  var request = request_of(4, count, [(0, own_id, 1)]), ids = Set<Id>(), owners = Map<Id, Id>()
  for added in versions {
    ids.extend(added.map(id => Id(id)))
    limit = Limit(request.pins.size + room)
    map = fit_pinned_ids(ids, request, limit) catch problem {
      expect problem is not :bad_pin(_)
      return
    }

    var new_owners = Map<Id, Id>()
    for entry in map.extents {
      for at, host_id in ids_from(entry.host_start, entry.count) {
        expect not new_owners.has(host_id) and (host_id == own_id or 4 <= host_id < 4 + count)
        new_owners[host_id] = Id(entry.container_start + at)
      }
    }

    expect owners.all((host_id, id) => new_owners.get(host_id) == id)
    owners = new_owners

    request = with_entries_pinned(request, map)
    expect fit_pinned_ids(ids, request, limit) == IdMap { extents: map.extents, wasted: 0 }
  }
}

test "a pooled map can be given back as pins too" (found: List<SmallId>, limit: SmallLimit) {
  ids = Set.of(found.map(id => Id(id)))
  request = request_of(100, 24, [])
  map = fit_ids(ids, request.host, limit)
  expect fit_pinned_ids(ids, with_entries_pinned(request, map), limit).extents == map.extents
}
