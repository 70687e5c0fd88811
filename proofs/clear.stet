// Why a range's clear IDs can be counted a wall at a time.

part of spans

spec fn overlap(wall: Span, from: Int, end: Int) -> Int {
  max(min(wall.last + 1, end) - max(wall.first, from), 0)
}

proof fn walls_take_their_overlaps(from: Int, end: Int, walls: [Span]) {
  require from <= end, are_ascending(walls)
  decreases end - from
  claim range_list(from, end).count(id => is_clear(id, id, walls))
    == end - from - walls.sum(wall => overlap(wall, from, end))

  if from < end { walls_take_their_overlaps(from, end - 1, walls) }
}
