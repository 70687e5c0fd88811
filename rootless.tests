import system { FakeDisk }
import ./helpers { Triple, base_owners, described, in_the_way, make_layer, pinned_map, request_of }

with Fs, Disk, FileInfo, FileControl = FakeDisk.new()

test "no extent reaches across a pin, though that gap is the narrowest" {
  ids: List<Id> = [0, 999, 1001, 5000]
  request = request_of(100_000, 65_536, [(1000, 1000, 1)])
  expect pinned_map(ids, request, 4)
    == "(0, 100000, 1000) (1000, 1000, 1) (1001, 101000, 1) (5000, 101001, 1) wastes 998"
  expect pinned_map(ids, request, 3)
    == "(0, 100000, 1000) (1000, 1000, 1) (1001, 101000, 4000) wastes 4996"
  expect pinned_map(ids, request, 2) == "the limit is too low: 3 entries needed, 2 allowed"
}

test "of equal gaps on either side of a pin, the higher is merged" {
  expect pinned_map([10, 20, 40, 50], request_of(100_000, 65_536, [(30, 7, 1)]), 4)
    == "(10, 100000, 1) (20, 100001, 1) (30, 7, 1) (40, 100002, 11) wastes 9"
}

test "pins come in any order, and their IDs take nothing from the range and aren't waste" {
  expect pinned_map([0, 1, 7, 33, 40], request_of(100_000, 2, [(33, 5003, 1), (0, 5000, 3)]), 4)
    == "(0, 5000, 3) (7, 100000, 1) (33, 5003, 1) (40, 100001, 1) wastes 0"
}

test "a map may be just its pins, and each counts against the limit" {
  expect pinned_map([0], request_of(100_000, 0, [(0, 1000, 1)]), 1) == "(0, 1000, 1) wastes 0"
  expect pinned_map([], request_of(100_000, 0, [(0, 1000, 1), (1, 1001, 1)]), 1)
    == "the limit is too low: 2 entries needed, 1 allowed"
}

test "a pin isn't joined to a neighbor that continues it" {
  expect pinned_map([5], request_of(100_000, 10, [(4, 99_999, 1)]), 2)
    == "(4, 99999, 1) (5, 100000, 1) wastes 0"
}

test "an extra ID is in use, and counts once if it's also found or pinned" {
  expect pinned_map([5], request_of(100, 10, [(0, 7, 2)], [1, 5, 8]), 2)
    == "(0, 7, 2) (5, 100, 4) wastes 2"
}

test "pins and fitted extents can fill every ID between them" {
  request = request_of(1, 0xffff_fffe, [(0xffff_fffe, 0, 1)])
  expect pinned_map([0, 0xffff_fffd], request, 2)
    == "(0, 1, 4294967294) (4294967294, 0, 1) wastes 4294967292"
}

test "an old map's entries stay where they are, and new IDs come after them" {
  ids: List<Id> = [0, 1, 5, 8, 33, 101, 65_534]
  request = request_of(100_000, 65_536, [
    (0, 1000, 1),
    (1, 100_000, 1),
    (8, 100_001, 1),
    (33, 100_002, 1),
    (65_534, 100_003, 1),
  ])

  expect pinned_map(ids, request, 7)
    == "(0, 1000, 1) (1, 100000, 1) (5, 100004, 1) (8, 100001, 1) (33, 100002, 1) "
      + "(101, 100005, 1) (65534, 100003, 1) wastes 0"
  expect pinned_map(ids, request, 6) == "the limit is too low: 7 entries needed, 6 allowed"
}

test "the least limit is the most wasteful, and one more entry may do instead of a longer range" {
  ids: List<Id> = [101, 65_534]
  pins: List<Triple> = [(0, 1000, 1), (1, 100_000, 1), (8, 100_001, 1), (33, 100_002, 1)]
  kept = "(0, 1000, 1) (1, 100000, 1) (8, 100001, 1) (33, 100002, 1)"
  long = request_of(100_000, 65_536, pins)
  expect pinned_map(ids, long, 4) == "the limit is too low: 5 entries needed, 4 allowed"
  expect pinned_map(ids, long, 5) == "{kept} (101, 100003, 65434) wastes 65432"
  expect pinned_map(ids, long, 6) == "{kept} (101, 100003, 1) (65534, 100004, 1) wastes 0"

  short = request_of(100_000, 5, pins)
  expect pinned_map(ids, short, 5) == "too few host IDs: 65434 needed, 2 available"
  expect pinned_map(ids, short, 6) == pinned_map(ids, long, 6)
}

const old_users: List<Triple> = [(0, 1000, 1), (33, 100_000, 69), (65_534, 100_069, 1)]

test "pins may fill the range, and then no IDs are available" {
  request = request_of(100_000, 70, old_users)
  expect pinned_map([0, 33, 101, 65_534], request, 4)
    == "(0, 1000, 1) (33, 100000, 69) (65534, 100069, 1) wastes 0"
  expect pinned_map([0, 33, 101, 999, 65_534], request, 4)
    == "too few host IDs: 1 needed, 0 available"
}

test "a pin that's partly in the range takes just that part" {
  expect pinned_map([5, 7], request_of(100_000, 5, [(0, 99_998, 4)]), 2)
    == "(0, 99998, 4) (5, 100002, 3) wastes 1"
  expect pinned_map([5, 7], request_of(100_000, 4, [(0, 99_998, 4)]), 2)
    == "too few host IDs: 3 needed, 2 available"
  expect pinned_map([5, 7], request_of(100_000, 4, [(0, 100_002, 4)]), 2)
    == "too few host IDs: 3 needed, 2 available"
}

test "a pin may surround the range, even an empty one" {
  request = request_of(100_000, each<u32>(0, 65_536), [(0, 0, 200_000)])
  expect pinned_map([5], request, 2) == "(0, 0, 200000) wastes 0"
  expect pinned_map([200_000], request, 2) == "too few host IDs: 1 needed, 0 available"
}

test "fitted extents start below the pins, if the range is free there" {
  request = request_of(100_000, 65_536, [(1000, 101_000, 1), (65_534, 165_535, 1)])
  expect pinned_map([0, 33, 1000], request, 3)
    == "(0, 100000, 34) (1000, 101000, 1) (65534, 165535, 1) wastes 32"
}

test "an extent that would share a host ID with a pin moves past it, and the rest follow" {
  request = request_of(100_000, 10, [(9, 100_001, 1)])
  expect pinned_map([0, 1, 2], request, 9) == "(0, 100002, 3) (9, 100001, 1) wastes 0"
  expect pinned_map([0, 2], request, 9) == "(0, 100000, 1) (2, 100002, 1) (9, 100001, 1) wastes 0"
  expect pinned_map([0, 1, 5], request, 9)
    == "(0, 100002, 2) (5, 100004, 1) (9, 100001, 1) wastes 0"
}

test "a range with enough free IDs isn't called too small, though its pins are in the way" {
  pins: List<Triple> = [(9, 100_001, 1)]
  expect pinned_map([0, 1, 2], request_of(100_000, 3, pins), 9)
    == "too few host IDs: 3 needed, 2 available"
  expect pinned_map([0, 1, 2], request_of(100_000, 4, pins), 9) == in_the_way(3, 3, 5)
  expect pinned_map([0, 1, 2], request_of(100_000, 5, pins), 9)
    == "(0, 100002, 3) (9, 100001, 1) wastes 0"
}

test "a pin at the highest host ID pushes no extent onto the reserved one" {
  request = request_of(0xffff_fffb, 4, [(8, 0xffff_fffc, 1), (9, 0xffff_fffe, 1)])
  expect pinned_map([0, 1], request, 3) == in_the_way(2, 2, none)
  expect pinned_map([7], request_of(0, 0xffff_ffff, [(0, 0, 0xffff_ffff)]), 1)
    == "(0, 0, 4294967295) wastes 0"
}

test "when pins are in the way, the range that would do counts the pins above this one too" {
  ids: List<Id> = [10, 11, 12]
  one_pin: List<Triple> = [(0, 100_001, 1)]
  expect pinned_map(ids, request_of(100_000, 4, one_pin), 340) == in_the_way(3, 3, 5)
  expect pinned_map(ids, request_of(100_000, 5, one_pin), 340)
    == "(0, 100001, 1) (10, 100002, 3) wastes 0"

  two_pins: List<Triple> = [(0, 100_001, 1), (1, 100_004, 1)]
  expect pinned_map(ids, request_of(100_000, 4, two_pins), 340) == in_the_way(3, 3, 8)
  expect pinned_map(ids, request_of(100_000, 8, two_pins), 340)
    == "(0, 100001, 1) (1, 100004, 1) (10, 100005, 3) wastes 0"
}

test "the range that would do is for the map that's tried, though one that ties would fit sooner" {
  ids: List<Id> = [0, 2, 4]
  pins: List<Triple> = [(9, 100_003, 1)]
  expect pinned_map(ids, request_of(100_000, 5, pins), 3) == in_the_way(4, 4, 7)
  expect pinned_map(ids, request_of(100_000, 6, pins), 3) == in_the_way(4, 5, 7)
  expect pinned_map(ids, request_of(100_000, 7, pins), 3)
    == "(0, 100000, 1) (2, 100004, 3) (9, 100003, 1) wastes 1"
}

test "when pins are in the way, a higher limit may do instead of a longer range" {
  ids: List<Id> = [0, 2, 4]
  request = request_of(100_000, 5, [(9, 100_003, 1)])
  expect pinned_map(ids, request, 3) == in_the_way(4, 4, 7)
  expect pinned_map(ids, request, 4)
    == "(0, 100000, 1) (2, 100001, 1) (4, 100002, 1) (9, 100003, 1) wastes 0"
}

test "an extra ID that joins two extents can put a pin in their way" {
  pins: List<Triple> = [(0, 100_001, 1)]
  expect pinned_map([10, 12], request_of(100_000, 4, pins), 340)
    == "(0, 100001, 1) (10, 100000, 1) (12, 100002, 1) wastes 0"
  expect pinned_map([10, 12], request_of(100_000, 4, pins, [11]), 340) == in_the_way(3, 3, 5)
}

test "an extent moves past a pin that's partly in the range, and then past the next" {
  ids: List<Id> = [10, 11, 12]
  pins: List<Triple> = [(0, 99_998, 4), (20, 100_004, 1)]
  expect pinned_map(ids, request_of(100_000, 6, pins), 340) == in_the_way(3, 3, 8)
  expect pinned_map(ids, request_of(100_000, 8, pins), 340)
    == "(0, 99998, 4) (10, 100005, 3) (20, 100004, 1) wastes 0"
}

test "a range that would do may reach the highest host ID, but not the reserved one" {
  ids: List<Id> = [10, 11, 12]
  expect pinned_map(ids, request_of(4_294_967_290, 4, [(0, 4_294_967_291, 1)]), 2)
    == in_the_way(3, 3, 5)
  expect pinned_map(ids, request_of(4_294_967_291, 4, [(0, 4_294_967_292, 1)]), 2)
    == in_the_way(3, 3, none)
}

fn users_with(count: u32) -> MapRequest { request_of(100_000, count, [(0, 1000, 1)], [65_534]) }
fn groups_with(count: u32) -> MapRequest { request_of(200_000, count, [(0, 100, 1)]) }

fn refusal(layer: Text, users: MapRequest, groups: MapRequest, limit: Limit) -> Text {
  _ = fit_rootless([layer], users, groups, limit) catch e { return "{e}" }
  "none"
}

test "owners and groups each get a map, with its own pins, extra IDs and waste" {
  make_layer("layer", base_owners)
  maps = fit_rootless(["layer"], users_with(65_536), groups_with(65_536), 3)
  expect described(maps.users) == "(0, 1000, 1) (33, 100000, 69) (65534, 100069, 1) wastes 67"
  expect described(maps.groups) == "(0, 100, 1) (4, 200000, 5) (42, 200005, 1) wastes 2"
}

test "both maps are carried over to an image that has gained a layer" {
  make_layer("layer", base_owners)
  make_layer("added", [(50, 6), (999, 999), (1005, 999)])

  maps = fit_rootless(
    ["layer", "added"],
    request_of(100_000, 65_536, old_users),
    request_of(200_000, 65_536, [(0, 100, 1), (4, 200_000, 5), (42, 200_005, 1)]),
    4,
  )

  expect described(maps.users)
    == "(0, 1000, 1) (33, 100000, 69) (999, 100070, 7) (65534, 100069, 1) wastes 5"
  expect described(maps.groups)
    == "(0, 100, 1) (4, 200000, 5) (42, 200005, 1) (999, 200006, 1) wastes 0"
}

test "the two maps may use the same host IDs, whether in their ranges or their pins" {
  make_layer("layer", base_owners)
  maps = fit_rootless(
    ["layer"],
    request_of(100, 99, [(0, 7, 1)]),
    request_of(1, 199, [(0, 0, 1)], [3]),
    3,
  )
  expect described(maps.users) == "(0, 7, 1) (33, 100, 1) (101, 101, 1) wastes 0"
  expect described(maps.groups) == "(0, 0, 1) (3, 1, 6) (42, 7, 1) wastes 2"

  same = request_of(100, 200, [(0, 7, 1)])
  expect refusal("layer", same, same, 3) == "none"
}

test "the user map's failure comes before the group map's, and a limit before a range" {
  make_layer("layer", base_owners)
  expect refusal("layer", users_with(65_536), groups_with(5), 3)
    == "group map: too few host IDs: 6 needed, 5 available"
  expect refusal("layer", users_with(69), groups_with(5), 3)
    == "user map: too few host IDs: 70 needed, 69 available"
  expect refusal("layer", users_with(69), groups_with(5), 1)
    == "user map: the limit is too low: 2 entries needed, 1 allowed"

  crowded = request_of(200_000, 0, [(0, 100, 1), (6, 106, 1)])
  expect refusal("layer", users_with(69), crowded, 3)
    == "user map: too few host IDs: 70 needed, 69 available"
  expect refusal("layer", users_with(70), crowded, 3)
    == "group map: the limit is too low: 4 entries needed, 3 allowed"
  expect refusal("layer", request_of(100_000, 70, [(0, 100_001, 1)]), crowded, 2)
    == "user map: {in_the_way(69, 69, 71)}"
}

test "after a scan, the map whose pins are in the way says what range would do" {
  make_layer("layer", [(0, 10), (0, 11), (0, 12)])
  groups = request_of(200_000, 4, [(0, 200_001, 1)])
  expect refusal("layer", request_of(100_000, 65_536, []), groups, 2)
    == "group map: {in_the_way(3, 3, 5)}"
}

const bad_pins: List<(List<Triple>, Text)> = [
  ([(0, 1000, 0)], "(0, 1000, 0) is empty"),
  ([(0xffff_fffe, 1000, 2)], "(4294967294, 1000, 2) goes past ID 4294967294"),
  ([(0, 1000, 2), (1, 2000, 1)], "(1, 2000, 1) shares a container ID with the pin (0, 1000, 2)"),
  ([(0, 1000, 2), (5, 1001, 1)], "(5, 1001, 1) shares a host ID with the pin (0, 1000, 2)"),
  (
    [(0, 100_000, 2), (5, 100_001, 1)],
    "(5, 100001, 1) shares a host ID with the pin (0, 100000, 2)",
  ),
]

test "a bad pin of either map is refused before any scan" {
  (pins, fault) = bad_pins[each(0..bad_pins.size)]
  good = request_of(100_000, 65_536, [])
  bad = request_of(100_000, 65_536, pins)
  expect refusal("gone", good, bad, 3) == "group map: the pin {fault}"
  expect refusal("gone", bad, good, 3) == "user map: the pin {fault}"
  expect refusal("gone", bad, bad, 3) == "user map: the pin {fault}"
  expect Disk.open never called
}

test "a pin that's partly or wholly in the range is good, so the scan goes ahead" {
  groups = request_of(100_000, 65_536, [each<Triple>((0, 99_999, 2), (0, 165_535, 1))])
  expect fit_rootless(["gone"], request_of(100_000, 65_536, []), groups, 3) fails io.Error {
    path: "gone",
    reason: :missing,
    ..,
  }
}

test "a layer that can't be read comes before a limit that the pins alone are over" {
  groups = request_of(100_000, 65_536, [(0, 165_536, 1)])
  users = request_of(100_000, 65_536, each<List<Triple>>([], [(0, 1, 1), (1, 2, 1)]))
  expect fit_rootless(["gone"], users, groups, 1) fails io.Error {
    path: "gone",
    reason: :missing,
    ..,
  }
}

test "with no layers, the maps have just their pins and extra IDs" {
  maps = fit_rootless([], users_with(1), request_of(0, 0, []), 2)
  expect described(maps.users) == "(0, 1000, 1) (65534, 100000, 1) wastes 0"
  expect maps.groups == IdMap { extents: [], wasted: 0 }
}

type SmallId = u32 where it < 24
type SmallCount = u32 where it < 4
type SmallLimit = Int where 1 <= it <= 7
data SmallPin { container_start: SmallId, host_start: SmallId, count: SmallCount }
type FewPins = List<SmallPin> where it.size <= 4

fn ids_from(start: u32, count: u32) -> List<Id> {
  List.filled_by(Size(count), at => Id(start + at))
}

// Follows the ticket's words, one ID at a time: start from the runs, and merge the closest
// neighbors that have no pin between them. It returns none for bad pins.
fn plain_map(ids: [Id], request: MapRequest, limit: Limit) -> Text? {
  var pinned = List<Id>(), taken = List<Id>()
  for pin in request.pins {
    if pin.count == 0 { return none }
    pinned.extend(ids_from(pin.container_start, pin.count))
    taken.extend(ids_from(pin.host_start, pin.count))
  }

  if Set.of(pinned).size < pinned.size or Set.of(taken).size < taken.size { return none }

  var runs = List<(Id, Id)>(), in_use = 0
  for id in ids_from(0, 24) {
    if pinned.has(id) or not (ids.has(id) or request.extra_ids.has(id)) { continue }
    in_use += 1
    if runs.last() is some((first, last)) and last + 1 == id {
      runs[runs.size - 1] = (first, id)
    } else {
      runs.push((id, id))
    }
  }

  while runs.size + request.pins.size > limit {
    var closest: Int? = none, narrowest = u32.max_value()
    for at in 1..runs.size {
      gap = runs[at].0 - runs[at - 1].1
      if gap <= narrowest and not pinned.any(id => runs[at - 1].1 < id < runs[at].0) {
        closest = at
        narrowest = gap
      }
    }

    upper =
      closest else return "{LimitTooSmall { needed: runs.size + request.pins.size, given: limit }}"

    runs[upper - 1].1 = runs[upper].1
    _ = runs.remove(upper)
  }

  HostRange { start, count } = request.host
  needed = u32(runs.sum(run => Int(run.1 - run.0 + 1)))
  available = u32(ids_from(start, count).count(id => not taken.has(id)))
  if needed > available { return "{HostRangeTooSmall { needed, available }}" }

  fitted = plain_extents(runs, start, count, taken) else {
    var longer = count + 1
    while plain_extents(runs, start, longer, taken) is none { longer += 1 }
    return in_the_way(needed, available, longer)
  }

  var extents = List<Extent>()
  for id in ids_from(0, 24) {
    if request.pins.first_where(pin => pin.container_start == id) is some(pin) {
      extents.push(Extent { container_start: id, host_start: Id(pin.host_start), count: pin.count })
    }

    extents.extend(fitted.filter(extent => extent.container_start == id))
  }

  described(IdMap { extents, wasted: u32(needed - in_use) })
}

fn plain_extents(runs: [(Id, Id)], start: Id, length: u32, taken: [Id]) -> List<Extent>? {
  var free = ids_from(start, length).filter(id => not taken.has(id)), extents = List<Extent>()
  for (first, last) in runs {
    count = last - first + 1
    host_start = try free.first_where(from => ids_from(from, count).all(each => free.has(each)))
    extents.push(Extent { container_start: first, host_start, count })
    free = free.filter(each => each >= host_start + count)
  }

  extents
}

test "a pinned map, or its failure, is what merging one pair at a time gives" (
  found: List<SmallId>,
  extra: List<SmallId>,
  drawn_pins: FewPins,
  start: SmallId,
  count: SmallId,
  limit: SmallLimit,
) {
  ids = found.map(id => Id(id))

  // Most lists of drawn pins are bad, so each is tried with one more pin at a time, and a bad pin
  // is taken out again.
  var request = request_of(Id(start + each<u32>(0, 12)), count, [], extra.map(id => Id(id)))
  expect plain_map(ids, request, limit) == pinned_map(ids, request, limit)
  for pin in drawn_pins {
    request.pins.push(Pin {
      container_start: pin.container_start,
      host_start: pin.host_start,
      count: pin.count,
    })

    if plain_map(ids, request, limit) is some(answer) {
      expect pinned_map(ids, request, limit) == answer
    } else {
      expect fit_pinned_ids(Set.of(ids), request, limit) fails :bad_pin(_)
      _ = request.pins.pop()
    }
  }
}

test "the range that I'm told would do is the shortest that succeeds, as trying each one finds" (
  found: List<SmallId>,
  drawn_pins: FewPins,
  offset: SmallCount,
  limit: SmallLimit,
) {
  // No drawn map takes 60 host IDs, but at the top the valid ranges run out first.
  base = each<u32>(100_000, 0xffff_ffff - 27)
  start = Id(base + offset)
  ids = Set.of(found.map(id => Id(id)))
  var pins = List<Triple>()
  for pin in drawn_pins {
    pins.push((pin.container_start + 20, base + pin.host_start, pin.count))
    if pin_rules.find_bad(request_of(start, 0, pins).pins) is not none { _ = pins.pop() }
  }

  var refusals = List<PinsInTheWay>(), shortest: Int? = none
  for count in 0..=min(60, 0xffff_ffff - Int(start)) {
    _ = fit_pinned_ids(ids, request_of(start, u32(count), pins), limit) catch problem {
      if problem is :pins_in_the_way(error) { refusals.push(error) }
      continue
    }

    if shortest is none { shortest = count }
  }

  for error in refusals {
    expect "{error}" == in_the_way(error.needed, error.available, shortest)
  }
}

fn with_entries_pinned(request: MapRequest, map: IdMap) -> MapRequest {
  MapRequest {
    ..request,
    pins: map.extents.map(entry => Pin {
      container_start: entry.container_start,
      host_start: entry.host_start,
      count: entry.count,
    }),
  }
}

test "however an image grows, no ID moves on the host, and no host ID is given twice" (
  versions: List<List<SmallId>>,
  own_id: SmallId,
  count: SmallId,
  room: SmallLimit,
) {
  var request = request_of(4, count, [(0, own_id, 1)]), ids = Set<Id>(), owners = Map<Id, Id>()
  for added in versions {
    ids.extend(added.map(id => Id(id)))
    limit = Limit(request.pins.size + room)
    map = fit_pinned_ids(ids, request, limit) catch problem {
      expect problem is not :bad_pin(_)
      return
    }

    var new_owners = Map<Id, Id>()
    for entry in map.extents {
      for at, host_id in ids_from(entry.host_start, entry.count) {
        expect not new_owners.has(host_id) and (host_id == own_id or 4 <= host_id < 4 + count)
        new_owners[host_id] = Id(entry.container_start + at)
      }
    }

    expect owners.all((host_id, id) => new_owners.get(host_id) == id)
    owners = new_owners

    request = with_entries_pinned(request, map)
    expect fit_pinned_ids(ids, request, limit) == IdMap { extents: map.extents, wasted: 0 }
  }
}

test "a pooled map can be given back as pins too" (found: List<SmallId>, limit: SmallLimit) {
  ids = Set.of(found.map(id => Id(id)))
  request = request_of(100, 24, [])
  map = fit_ids(ids, request.host, limit)
  expect fit_pinned_ids(ids, with_entries_pinned(request, map), limit).extents == map.extents
}
