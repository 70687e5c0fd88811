// Which container IDs the entries of a map with pins get. placing.tests has their host IDs.

import ./helpers { pinned_map, request_of }

test "no extent reaches across a pin, though that gap is the narrowest" {
  ids: List<Id> = [0, 999, 1001, 5000]
  request = request_of(100_000, 65_536, [(1000, 1000, 1)])
  expect pinned_map(ids, request, 4)
    == "(0, 100000, 1000) (1000, 1000, 1) (1001, 101000, 1) (5000, 101001, 1) wastes 998"
  expect pinned_map(ids, request, 3)
    == "(0, 100000, 1000) (1000, 1000, 1) (1001, 101000, 4000) wastes 4996"
  expect pinned_map(ids, request, 2) == "the limit is too low: 3 entries needed, 2 allowed"
}

test "of equal gaps on either side of a pin, the higher is merged" {
  expect pinned_map([10, 20, 40, 50], request_of(100_000, 65_536, [(30, 7, 1)]), 4)
    == "(10, 100000, 1) (20, 100001, 1) (30, 7, 1) (40, 100002, 11) wastes 9"
}

test "pins come in any order, and their IDs take nothing from the range and aren't waste" {
  expect pinned_map([0, 1, 7, 33, 40], request_of(100_000, 2, [(33, 5003, 1), (0, 5000, 3)]), 4)
    == "(0, 5000, 3) (7, 100000, 1) (33, 5003, 1) (40, 100001, 1) wastes 0"
}

test "a map may be just its pins, and each counts against the limit" {
  expect pinned_map([0], request_of(100_000, 0, [(0, 1000, 1)]), 1) == "(0, 1000, 1) wastes 0"
  expect pinned_map([], request_of(100_000, 0, [(0, 1000, 1), (1, 1001, 1)]), 1)
    == "the limit is too low: 2 entries needed, 1 allowed"
}

test "a pin isn't joined to a neighbor that continues it" {
  expect pinned_map([5], request_of(100_000, 10, [(4, 99_999, 1)]), 2)
    == "(4, 99999, 1) (5, 100000, 1) wastes 0"
}

test "an extra ID is in use, and counts once if it's also found or pinned" {
  expect pinned_map([5], request_of(100, 10, [(0, 7, 2)], [1, 5, 8]), 2)
    == "(0, 7, 2) (5, 100, 4) wastes 2"
}

test "pins and fitted extents can fill every ID between them" {
  request = request_of(1, 0xffff_fffe, [(0xffff_fffe, 0, 1)])
  expect pinned_map([0, 0xffff_fffd], request, 2)
    == "(0, 1, 4294967294) (4294967294, 0, 1) wastes 4294967292"
}
