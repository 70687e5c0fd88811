// Why the gaps that `split` leaves open are the widest ones, and of equal ones the lowest.

part of spans

spec fn stays_open(gaps: [u32], at: Int, width: Int, open_ties: Int) -> Bool {
  0 <= at < gaps.size
    and (gaps[at] > width
      or (gaps[at] == width and gaps[..at].count(gap => gap == width) < open_ties))
}

proof fn open_gaps_are_in_order(
  ids: Set<Id>,
  sorted: [Id],
  gaps: [u32],
  walls: [Span],
  width: Int,
  open_ties: Int,
  spans: [Span],
) {
  require is_increasing(sorted), are_gaps_of(gaps, sorted, walls), width < walled
  require every id: Id { ids.has(id) == sorted.has(id) }
  require width > 0 or (width == 0 and open_ties == 0)
  require every at in 0..gaps.size {
    is_merged(sorted[at], sorted[at + 1], spans) == not stays_open(gaps, at, width, open_ties)
  }

  claim are_merged_around_walls(spans, ids, walls)

  prove every low: Id, high: Id {
    if are_neighbors(low, high, ids) {
      any at in 0..gaps.size { sorted[at] == low and sorted[at + 1] == high }
    }
  } by {
    neighbors_are_adjacent(ids, sorted, low, high)
  }
}

proof fn neighbors_are_adjacent(ids: Set<Id>, sorted: [Id], low: Id, high: Id) {
  require is_increasing(sorted), are_neighbors(low, high, ids)
  require every id: Id { ids.has(id) == sorted.has(id) }
  claim any at in 0..sorted.size - 1 { sorted[at] == low and sorted[at + 1] == high }
}
