import system { FakeDisk }
import ./helpers { Triple, base_owners, described, in_the_way, make_layer, request_of }

with Fs, Disk, FileInfo, FileControl = FakeDisk.new()

fn users_with(count: u32) -> MapRequest { request_of(100_000, count, [(0, 1000, 1)], [65_534]) }
fn groups_with(count: u32) -> MapRequest { request_of(200_000, count, [(0, 100, 1)]) }

fn refusal(layer: Text, users: MapRequest, groups: MapRequest, limit: Limit) -> Text {
  _ = fit_rootless([layer], users, groups, limit) catch e { return "{e}" }
  "none"
}

const bad_pins: List<(List<Triple>, Text)> = [
  ([(0, 1000, 0)], "(0, 1000, 0) is empty"),
  ([(0xffff_fffe, 1000, 2)], "(4294967294, 1000, 2) goes past ID 4294967294"),
  ([(0, 1000, 2), (1, 2000, 1)], "(1, 2000, 1) shares a container ID with the pin (0, 1000, 2)"),
  ([(0, 1000, 2), (5, 1001, 1)], "(5, 1001, 1) shares a host ID with the pin (0, 1000, 2)"),
  (
    [(0, 100_000, 2), (5, 100_001, 1)],
    "(5, 100001, 1) shares a host ID with the pin (0, 100000, 2)",
  ),
]

test "owners and groups each get a map, with its own pins, extra IDs and waste" {
  make_layer("layer", base_owners)
  maps = fit_rootless(["layer"], users_with(65_536), groups_with(65_536), 3)
  expect described(maps.users) == "(0, 1000, 1) (33, 100000, 69) (65534, 100069, 1) wastes 67"
  expect described(maps.groups) == "(0, 100, 1) (4, 200000, 5) (42, 200005, 1) wastes 2"
}

test "the two maps may use the same host IDs, whether in their ranges or their pins" {
  make_layer("layer", base_owners)
  maps = fit_rootless(
    ["layer"],
    request_of(100, 99, [(0, 7, 1)]),
    request_of(1, 199, [(0, 0, 1)], [3]),
    3,
  )
  expect described(maps.users) == "(0, 7, 1) (33, 100, 1) (101, 101, 1) wastes 0"
  expect described(maps.groups) == "(0, 0, 1) (3, 1, 6) (42, 7, 1) wastes 2"

  same = request_of(100, 200, [(0, 7, 1)])
  expect refusal("layer", same, same, 3) == "none"
}

test "the user map's failure comes before the group map's, and a limit before a range" {
  make_layer("layer", base_owners)
  expect refusal("layer", users_with(65_536), groups_with(5), 3)
    == "group map: too few host IDs: 6 needed, 5 available"
  expect refusal("layer", users_with(69), groups_with(5), 3)
    == "user map: too few host IDs: 70 needed, 69 available"
  expect refusal("layer", users_with(69), groups_with(5), 1)
    == "user map: the limit is too low: 2 entries needed, 1 allowed"

  crowded = request_of(200_000, 0, [(0, 100, 1), (6, 106, 1)])
  expect refusal("layer", users_with(69), crowded, 3)
    == "user map: too few host IDs: 70 needed, 69 available"
  expect refusal("layer", users_with(70), crowded, 3)
    == "group map: the limit is too low: 4 entries needed, 3 allowed"
  expect refusal("layer", request_of(100_000, 70, [(0, 100_001, 1)]), crowded, 2)
    == "user map: {in_the_way(69, 69, 71)}"
}

test "after a scan, the map whose pins are in the way says what range would do" {
  make_layer("layer", [(0, 10), (0, 11), (0, 12)])
  groups = request_of(200_000, 4, [(0, 200_001, 1)])
  expect refusal("layer", request_of(100_000, 65_536, []), groups, 2)
    == "group map: {in_the_way(3, 3, 5)}"
}

test "a bad pin of either map is refused before any scan" {
  (pins, fault) = bad_pins[each(0..bad_pins.size)]
  good = request_of(100_000, 65_536, [])
  bad = request_of(100_000, 65_536, pins)
  expect refusal("gone", good, bad, 3) == "group map: the pin {fault}"
  expect refusal("gone", bad, good, 3) == "user map: the pin {fault}"
  expect refusal("gone", bad, bad, 3) == "user map: the pin {fault}"
  expect Disk.open never called
}

test "a pin that's partly or wholly in the range is good, so the scan goes ahead" {
  groups = request_of(100_000, 65_536, [each<Triple>((0, 99_999, 2), (0, 165_535, 1))])
  expect fit_rootless(["gone"], request_of(100_000, 65_536, []), groups, 3) fails io.Error {
    path: "gone",
    reason: :missing,
    ..,
  }
}

test "a layer that can't be read comes before a limit that the pins alone are over" {
  groups = request_of(100_000, 65_536, [(0, 165_536, 1)])
  users = request_of(100_000, 65_536, each<List<Triple>>([], [(0, 1, 1), (1, 2, 1)]))
  expect fit_rootless(["gone"], users, groups, 1) fails io.Error {
    path: "gone",
    reason: :missing,
    ..,
  }
}

test "with no layers, the maps have just their pins and extra IDs" {
  maps = fit_rootless([], users_with(1), request_of(0, 0, []), 2)
  expect described(maps.users) == "(0, 1000, 1) (65534, 100000, 1) wastes 0"
  expect maps.groups == IdMap { extents: [], wasted: 0 }
}
