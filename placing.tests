import ./extentmap { PinsInTheWay, fit_pinned_ids }
import ./helpers {
  FewPins, SmallCount, SmallId, SmallLimit, Triple, in_the_way, pinned_map, request_of,
}
import ./pins as pin_rules

fn span_at(id: Id) -> Span { Span { first: id, last: id } }

test "extents go past taken host IDs, whole and in order, until the range runs out" {
  cover = spans.cover(Set<Id>.of([0, 10, 11, 12, 20]), [], 3)
  taken = [Span { first: 99, last: 100 }, Span { first: 103, last: 103 }]
  placed = place(cover, HostRange { start: 100, count: 8 }, taken)
  expect placed is some(extents) and extents.map(extent => extent.host_start) == [101, 104, 107]
  expect place(cover, HostRange { start: 100, count: 7 }, taken) is none
}

test "the first room is past each taken span that's in the way, and may fill a gap exactly" {
  taken = [Span { first: 2, last: 4 }, span_at(5), span_at(9), span_at(0xffff_fffe)]
  expect first_room(0, 2, taken) == 0
  expect first_room(0, 3, taken) == 6
  expect first_room(0, 4, taken) == 10
  expect first_room(3, 1, taken) == 6
  expect first_room(8, 1, taken) == 8
  expect first_room(0xffff_fffd, 2, taken) == 0xffff_ffff
}

test "a pin that's partly in the range takes just that part" {
  expect pinned_map([5, 7], request_of(100_000, 5, [(0, 99_998, 4)]), 2)
    == "(0, 99998, 4) (5, 100002, 3) wastes 1"
  expect pinned_map([5, 7], request_of(100_000, 4, [(0, 99_998, 4)]), 2)
    == "too few host IDs: 3 needed, 2 available"
  expect pinned_map([5, 7], request_of(100_000, 4, [(0, 100_002, 4)]), 2)
    == "too few host IDs: 3 needed, 2 available"
}

test "a pin may surround the range, even an empty one" {
  request = request_of(100_000, each<u32>(0, 65_536), [(0, 0, 200_000)])
  expect pinned_map([5], request, 2) == "(0, 0, 200000) wastes 0"
  expect pinned_map([200_000], request, 2) == "too few host IDs: 1 needed, 0 available"
}

test "fitted extents start below the pins, if the range is free there" {
  request = request_of(100_000, 65_536, [(1000, 101_000, 1), (65_534, 165_535, 1)])
  expect pinned_map([0, 33, 1000], request, 3)
    == "(0, 100000, 34) (1000, 101000, 1) (65534, 165535, 1) wastes 32"
}

test "an extent that would share a host ID with a pin moves past it, and the rest follow" {
  request = request_of(100_000, 10, [(9, 100_001, 1)])
  expect pinned_map([0, 1, 2], request, 9) == "(0, 100002, 3) (9, 100001, 1) wastes 0"
  expect pinned_map([0, 2], request, 9) == "(0, 100000, 1) (2, 100002, 1) (9, 100001, 1) wastes 0"
  expect pinned_map([0, 1, 5], request, 9)
    == "(0, 100002, 2) (5, 100004, 1) (9, 100001, 1) wastes 0"
}

test "an extent moves past a pin that's partly in the range, and then past the next" {
  ids: List<Id> = [10, 11, 12]
  pins: List<Triple> = [(0, 99_998, 4), (20, 100_004, 1)]
  expect pinned_map(ids, request_of(100_000, 6, pins), 340) == in_the_way(3, 3, 8)
  expect pinned_map(ids, request_of(100_000, 8, pins), 340)
    == "(0, 99998, 4) (10, 100005, 3) (20, 100004, 1) wastes 0"
}

test "a range with enough free IDs isn't called too small, though its pins are in the way" {
  pins: List<Triple> = [(9, 100_001, 1)]
  expect pinned_map([0, 1, 2], request_of(100_000, 3, pins), 9)
    == "too few host IDs: 3 needed, 2 available"
  expect pinned_map([0, 1, 2], request_of(100_000, 4, pins), 9) == in_the_way(3, 3, 5)
  expect pinned_map([0, 1, 2], request_of(100_000, 5, pins), 9)
    == "(0, 100002, 3) (9, 100001, 1) wastes 0"
}

test "an extra ID that joins two extents can put a pin in their way" {
  pins: List<Triple> = [(0, 100_001, 1)]
  expect pinned_map([10, 12], request_of(100_000, 4, pins), 340)
    == "(0, 100001, 1) (10, 100000, 1) (12, 100002, 1) wastes 0"
  expect pinned_map([10, 12], request_of(100_000, 4, pins, [11]), 340) == in_the_way(3, 3, 5)
}

test "a pin at the highest host ID pushes no extent onto the reserved one" {
  request = request_of(0xffff_fffb, 4, [(8, 0xffff_fffc, 1), (9, 0xffff_fffe, 1)])
  expect pinned_map([0, 1], request, 3) == in_the_way(2, 2, none)
  expect pinned_map([7], request_of(0, 0xffff_ffff, [(0, 0, 0xffff_ffff)]), 1)
    == "(0, 0, 4294967295) wastes 0"
}

test "when pins are in the way, the range that would do counts the pins above this one too" {
  ids: List<Id> = [10, 11, 12]
  one_pin: List<Triple> = [(0, 100_001, 1)]
  expect pinned_map(ids, request_of(100_000, 4, one_pin), 340) == in_the_way(3, 3, 5)
  expect pinned_map(ids, request_of(100_000, 5, one_pin), 340)
    == "(0, 100001, 1) (10, 100002, 3) wastes 0"

  two_pins: List<Triple> = [(0, 100_001, 1), (1, 100_004, 1)]
  expect pinned_map(ids, request_of(100_000, 4, two_pins), 340) == in_the_way(3, 3, 8)
  expect pinned_map(ids, request_of(100_000, 8, two_pins), 340)
    == "(0, 100001, 1) (1, 100004, 1) (10, 100005, 3) wastes 0"
}

test "when pins are in the way, a higher limit may do instead of a longer range" {
  ids: List<Id> = [0, 2, 4]
  request = request_of(100_000, 5, [(9, 100_003, 1)])
  expect pinned_map(ids, request, 3) == in_the_way(4, 4, 7)
  expect pinned_map(ids, request, 4)
    == "(0, 100000, 1) (2, 100001, 1) (4, 100002, 1) (9, 100003, 1) wastes 0"
}

test "the range that would do is for the map that's tried, though one that ties would fit sooner" {
  ids: List<Id> = [0, 2, 4]
  pins: List<Triple> = [(9, 100_003, 1)]
  expect pinned_map(ids, request_of(100_000, 5, pins), 3) == in_the_way(4, 4, 7)
  expect pinned_map(ids, request_of(100_000, 6, pins), 3) == in_the_way(4, 5, 7)
  expect pinned_map(ids, request_of(100_000, 7, pins), 3)
    == "(0, 100000, 1) (2, 100004, 3) (9, 100003, 1) wastes 1"
}

test "a range that would do may reach the highest host ID, but not the reserved one" {
  ids: List<Id> = [10, 11, 12]
  expect pinned_map(ids, request_of(4_294_967_290, 4, [(0, 4_294_967_291, 1)]), 2)
    == in_the_way(3, 3, 5)
  expect pinned_map(ids, request_of(4_294_967_291, 4, [(0, 4_294_967_292, 1)]), 2)
    == in_the_way(3, 3, none)
}

test "the range that I'm told would do is the shortest that succeeds, as trying each one finds" (
  found: List<SmallId>,
  drawn_pins: FewPins,
  offset: SmallCount,
  limit: SmallLimit,
) {
  // No drawn map takes 60 host IDs, but at the top the valid ranges run out first.
  base = each<u32>(100_000, 0xffff_ffff - 27)
  start = Id(base + offset)
  ids = Set.of(found.map(id => Id(id)))
  var pins = List<Triple>()
  for pin in drawn_pins {
    pins.push((pin.container_start + 20, base + pin.host_start, pin.count))
    if pin_rules.find_bad(request_of(start, 0, pins).pins) is not none { _ = pins.pop() }
  }

  var refusals = List<PinsInTheWay>(), shortest: Int? = none
  for count in 0..=min(60, 0xffff_ffff - Int(start)) {
    _ = fit_pinned_ids(ids, request_of(start, u32(count), pins), limit) catch problem {
      if problem is :pins_in_the_way(error) { refusals.push(error) }
      continue
    }

    if shortest is none { shortest = count }
  }

  for error in refusals {
    expect "{error}" == in_the_way(error.needed, error.available, shortest)
  }
}
