fn bounds(ids: [Id], limit: Size, walls: [Span] = []) -> List<(Int, Int)> {
  cover(Set.of(ids), walls, limit).map(span => (Int(span.first), Int(span.last)))
}

fn wall_at(id: Id) -> Span { Span { first: id, last: id } }

test "no IDs need no spans" { expect bounds([], 1).is_empty() }

test "consecutive IDs share a span, even with spans to spare" {
  expect bounds([1000, 2, 0, 1, 1001], 340) == [(0, 2), (1000, 1001)]
}

test "the smallest gaps are merged first" {
  ids: List<Id> = [0, 5, 33, 1000, 65534]
  expect bounds(ids, 5) == [(0, 0), (5, 5), (33, 33), (1000, 1000), (65534, 65534)]
  expect bounds(ids, 4) == [(0, 5), (33, 33), (1000, 1000), (65534, 65534)]
  expect bounds(ids, 2) == [(0, 1000), (65534, 65534)]
  expect bounds(ids, 1) == [(0, 65534)]
}

test "of equal gaps, the lowest stay open, and no more are merged than have to be" {
  expect bounds([0, 10, 20, 30, 100], 3) == [(0, 0), (10, 30), (100, 100)]
}

test "the lowest and the highest ID" {
  expect bounds([0, 0xffff_fffe], 1) == [(0, 0xffff_fffe)]
  expect bounds([0, 0xffff_fffe], Size.max_items()) == [(0, 0), (0xffff_fffe, 0xffff_fffe)]
}

test "a gap with a wall stays open, however narrow it is" {
  expect bounds([0, 999, 1001, 5000], 3, [wall_at(1000)]) == [(0, 999), (1001, 1001), (5000, 5000)]
  expect bounds([0, 999, 1001, 5000], 2, [wall_at(1000)]) == [(0, 999), (1001, 5000)]
  expect bounds([0, 2, 0xffff_fffe], 2, [wall_at(1)]) == [(0, 0), (2, 0xffff_fffe)]
}

test "gaps on both sides of a wall compete, and the lowest stays open" {
  expect bounds([10, 20, 40, 50], 3, [wall_at(30)]) == [(10, 10), (20, 20), (40, 50)]
}

test "only a wall between two IDs costs a span, and several in one gap cost one" {
  walls = [wall_at(0), wall_at(6), Span { first: 7, last: 8 }, wall_at(99)]
  expect bounds([1, 5, 9, 20], 2, walls) == [(1, 5), (9, 20)]
}

test "where the walls leave no cover within the limit, the spans are as few as possible" {
  expect bounds([1, 3, 5, 7, 9], each(0..=3), [wall_at(4), wall_at(8)]) == [(1, 3), (5, 7), (9, 9)]
  expect bounds([1, 3], 0) == [(1, 3)]
}

// Follows the spec's words: start from the runs, and merge the closest neighbors one pair at a
// time.
fn merged_one_by_one(ids: [Id], limit: Limit) -> List<(Int, Int)> {
  var runs = List<(Int, Int)>()
  for id in ids.sorted() {
    if runs.last() is some((first, last)) and id <= last + 1 {
      runs[runs.size - 1] = (first, Int(id))
    } else {
      runs.push((Int(id), Int(id)))
    }
  }

  while runs.size > limit {
    var closest = 1
    for at in 2..runs.size {
      if runs[at].0 - runs[at - 1].1 <= runs[closest].0 - runs[closest - 1].1 { closest = at }
    }

    runs[closest - 1].1 = runs[closest].1
    _ = runs.remove(closest)
  }

  runs
}

type SmallLimit = Int where 1 <= it <= 8
type CrowdedId = u32 where it < 40

test "matches merging one pair at a time" (ids: List<Id>, limit: SmallLimit) {
  expect bounds(ids, limit) == merged_one_by_one(ids, limit)
}

test "matches it too where many gaps tie" (crowded: List<CrowdedId>, limit: SmallLimit) {
  ids = crowded.map(id => Id(id))
  expect bounds(ids, limit) == merged_one_by_one(ids, limit)
}
