fn span_at(id: Id) -> Span { Span { first: id, last: id } }

test "extents go past taken host IDs, whole and in order, until the range runs out" {
  cover = spans.cover(Set<Id>.of([0, 10, 11, 12, 20]), [], 3)
  taken = [Span { first: 99, last: 100 }, Span { first: 103, last: 103 }]
  placed = place(cover, HostRange { start: 100, count: 8 }, taken)
  expect placed is some(extents) and extents.map(extent => extent.host_start) == [101, 104, 107]
  expect place(cover, HostRange { start: 100, count: 7 }, taken) is none
}

test "the first room is past each taken span that's in the way, and may fill a gap exactly" {
  taken = [Span { first: 2, last: 4 }, span_at(5), span_at(9), span_at(0xffff_fffe)]
  expect first_room(0, 2, taken) == 0
  expect first_room(0, 3, taken) == 6
  expect first_room(0, 4, taken) == 10
  expect first_room(3, 1, taken) == 6
  expect first_room(8, 1, taken) == 8
  expect first_room(0xffff_fffd, 2, taken) == 0xffff_ffff
}
