fn bounds(ids: [Id], limit: Limit) -> List<(Int, Int)> {
  cover(Set.of(ids), limit).map(span => (Int(span.first), Int(span.last)))
}

test "no IDs need no spans" { expect bounds([], 1).is_empty() }

test "consecutive IDs share a span, even with spans to spare" {
  expect bounds([1000, 2, 0, 1, 1001], 340) == [(0, 2), (1000, 1001)]
}

test "the smallest gaps are merged first" {
  ids: List<Id> = [0, 5, 33, 1000, 65534]
  expect bounds(ids, 5) == [(0, 0), (5, 5), (33, 33), (1000, 1000), (65534, 65534)]
  expect bounds(ids, 4) == [(0, 5), (33, 33), (1000, 1000), (65534, 65534)]
  expect bounds(ids, 2) == [(0, 1000), (65534, 65534)]
  expect bounds(ids, 1) == [(0, 65534)]
}

test "of equal gaps, the lowest stay open, and no more are merged than have to be" {
  expect bounds([0, 10, 20, 30, 100], 3) == [(0, 0), (10, 30), (100, 100)]
}

test "the lowest and the highest ID" {
  expect bounds([0, 0xffff_fffe], 1) == [(0, 0xffff_fffe)]
  expect bounds([0, 0xffff_fffe], Size.max_items()) == [(0, 0), (0xffff_fffe, 0xffff_fffe)]
}

// Follows the spec's words: start from the runs, and merge the closest neighbors one pair at a
// time.
fn merged_one_by_one(ids: [Id], limit: Limit) -> List<(Int, Int)> {
  var runs = List<(Int, Int)>()
  for id in ids.sorted() {
    if runs.last() is some((first, last)) and id <= last + 1 {
      runs[runs.size - 1] = (first, Int(id))
    } else {
      runs.push((Int(id), Int(id)))
    }
  }

  while runs.size > limit {
    var closest = 1
    for at in 2..runs.size {
      if runs[at].0 - runs[at - 1].1 <= runs[closest].0 - runs[closest - 1].1 { closest = at }
    }

    runs[closest - 1].1 = runs[closest].1
    _ = runs.remove(closest)
  }

  runs
}

type SmallLimit = Int where 1 <= it <= 8
type CrowdedId = u32 where it < 40

test "matches merging one pair at a time" (ids: List<Id>, limit: SmallLimit) {
  expect bounds(ids, limit) == merged_one_by_one(ids, limit)
}

test "matches it too where many gaps tie" (crowded: List<CrowdedId>, limit: SmallLimit) {
  ids = crowded.map(id => Id(id))
  expect bounds(ids, limit) == merged_one_by_one(ids, limit)
}
