// Covers a set of IDs with a limited number of spans, which together hold as few IDs as possible.
//
// Between each ID and the next is a gap, which is the number of unused IDs there, and may be 0.
// A gap is either merged, which wastes its IDs, or left open, which starts another span. So n spans
// allow n - 1 open gaps, and those should be the widest.
//
// A wall is a pin's span of container IDs, which the cover mustn't touch. A gap with a wall in it
// can't be merged, so it counts as wider than any other.

part proofs/fewest, proofs/smallest, proofs/ties

// A user or group ID. The kernel reserves the largest u32 to mean "no ID", and refuses to map it.
pub type Id = u32 where it < 0xffff_ffff

// The largest number of entries that a map may have.
pub type Limit = Size where it >= 1

// The width that stands for a gap with a wall in it. No real gap is this wide.
const walled: u32 = 0xffff_ffff

// The IDs from `first` to `last`, including both.
pub data Span { first: Id, last: Id } where first <= last

pub fn Span.size(self) -> Int { Int(@last) - Int(@first) + 1 }

pub spec fn is_covered(id: Int, spans: [Span]) -> Bool {
  any span in spans { span.first <= id <= span.last }
}

pub spec fn total_size(spans: [Span]) -> Int { spans.sum(span => span.last - span.first + 1) }

pub spec fn are_ascending(spans: [Span]) -> Bool {
  every later in 0..spans.size {
    every earlier in 0..later { spans[earlier].last < spans[later].first }
  }
}

// Any spans within the limit that cover the IDs. They needn't be sorted, or even apart.
pub spec fn is_cover(spans: [Span], ids: Set<Id>, limit: Int) -> Bool {
  spans.size <= limit and every id in ids { is_covered(id, spans) }
}

// None of the spans has any of the IDs from `first` to `last`.
pub spec fn is_clear(first: Int, last: Int, spans: [Span]) -> Bool {
  every span in spans { span.last < first or last < span.first }
}

pub spec fn are_clear(spans: [Span], walls: [Span]) -> Bool {
  every span in spans { is_clear(span.first, span.last, walls) }
}

// No ID lies between these two, so they're the two sides of a gap.
pub spec fn are_neighbors(low: Id, high: Id, ids: Set<Id>) -> Bool {
  ids.has(low) and ids.has(high) and low < high and every id in ids { id <= low or high <= id }
}

pub spec fn is_merged(low: Id, high: Id, spans: [Span]) -> Bool {
  any span in spans { span.first <= low and high <= span.last }
}

// The merge order, which settles which of several equally small maps it is. A gap that could have
// been merged is left open only if it isn't empty, and is wider than each merged one, or as wide
// and lower. The two functions are given the IDs on either side of a gap.
pub spec fn follows_merge_order(
  ids: Set<Id>,
  can_merge: fn(Id, Id) -> Bool,
  are_merged: fn(Id, Id) -> Bool,
) -> Bool {
  every low: Id, high: Id {
    if are_neighbors(low, high, ids) and can_merge(low, high) and not are_merged(low, high) {
      high - low > 1 and every from: Id, to: Id {
        if are_neighbors(from, to, ids) and are_merged(from, to) {
          high - low > to - from or (high - low == to - from and low < from)
        }
      }
    }
  }
}

pub spec fn are_merged_around_walls(spans: [Span], ids: Set<Id>, walls: [Span]) -> Bool {
  follows_merge_order(
    ids,
    (low, high) => is_clear(low, high, walls),
    (low, high) => is_merged(low, high, spans),
  )
}

spec fn is_increasing(sorted: [Id]) -> Bool {
  every later in 0..sorted.size {
    every earlier in 0..later { sorted[earlier] < sorted[later] }
  }
}

spec fn are_gaps_of(gaps: [u32], sorted: [Id], walls: [Span]) -> Bool {
  gaps.size == sorted.size - 1 and every at in 0..gaps.size {
    gaps[at]
      == if is_clear(sorted[at], sorted[at + 1], walls) {
        sorted[at + 1] - sorted[at] - 1
      } else {
        walled
      }
  }
}

pub fn touches_a_wall(first: Id, last: Id, walls: [Span]) -> Bool {
  proved require are_ascending(walls)
  claim result == not is_clear(first, last, walls)

  next = walls.partition_point(wall => wall.last < first)
  next < walls.size and walls[next].first <= last
}

// Returns the spans in ascending order. Of gaps that are equally wide, the lowest stay open. If no
// cover is within the limit, it returns one with as few spans as possible.
pub fn cover(ids: Set<Id>, walls: [Span], limit: Size) -> List<Span> {
  proved require are_ascending(walls) and every id in ids { is_clear(id, id, walls) }
  claim is_cover(result, ids, result.size) and are_clear(result, walls) and are_ascending(result)
  claim if walls.is_empty() and limit >= 1 { result.size <= limit }
  claim are_merged_around_walls(result, ids, walls)
  claim ids.size <= total_size(result) <= 0xffff_ffff
  claim every rival: List<Span> {
    if is_cover(rival, ids, rival.size) and are_clear(rival, walls) {
      result.size <= max(limit, rival.size)
    }
  }

  claim every rival: List<Span> {
    if is_cover(rival, ids, limit) and are_clear(rival, walls) {
      total_size(result) <= total_size(rival)
    }
  }

  var sorted = ids.keys()
  sorted.sort()
  if sorted.is_empty() { return [] }

  gaps = gaps_between(sorted, walls)
  max_spans = max(limit, 1 + gaps.count(gap => gap == walled))
  width = widest_merged(gaps, max_spans - 1)

  // Spans that the wider gaps leave over go to gaps of exactly that width, unless that saves
  // nothing.
  open_ties = if width == 0 { 0 } else { max_spans - 1 - gaps.count(gap => gap > width) }
  spans = split(sorted, gaps, width, open_ties)

  // Either spans cost nothing, or a rival can't save on their price by having fewer than we do.
  prove width == 0 or spans.size == max_spans
  prove every rival: List<Span> {
    if is_cover(rival, ids, limit) and are_clear(rival, walls) {
      total_size(spans) <= total_size(rival)
    }
  } by {
    no_cover_costs_less(sorted, gaps, walls, width, rival)
  }

  prove every rival: List<Span> {
    if is_cover(rival, ids, rival.size) and are_clear(rival, walls) {
      spans.size <= max(limit, rival.size)
    }
  } by {
    each_wall_costs_a_span(sorted, gaps, walls, gaps.size, rival)
  }

  proof open_walled_gaps_keep_spans_clear(sorted, gaps, walls, spans)
  proof open_gaps_are_in_order(ids, sorted, gaps, walls, width, open_ties, spans)

  spans
}

fn gaps_between(sorted: [Id], walls: [Span]) -> List<u32> {
  proved require sorted.size > 0 and is_increasing(sorted) and are_ascending(walls)
  claim are_gaps_of(result, sorted, walls)

  List.filled_by(sorted.size - 1, at => {
    low = sorted[at]
    high = sorted[at + 1]
    if touches_a_wall(low, high, walls) { walled } else { high - low - 1 }
  })
}

// Returns the smallest width that at most `max_open` gaps exceed. It's a binary search over the
// widths, so it makes 32 passes and needs no sorted copy of the gaps.
fn widest_merged(gaps: [u32], max_open: Size) -> Int {
  claim result >= 0 and gaps.count(gap => gap > result) <= max_open
  claim result == 0 or gaps.count(gap => gap >= result) > max_open

  var low = 0, high = Int(u32.max_value())
  while low < high {
    middle = (low + high) / 2
    if gaps.count(gap => gap > middle) <= max_open { high = middle } else { low = middle + 1 }
  }

  low
}

// Ends a span at each gap that's wider than `width`, and at the first `open_ties` that equal it.
fn split(sorted: [Id], gaps: [u32], width: Int, open_ties: Int) -> List<Span> {
  proved require is_increasing(sorted) and gaps.size == sorted.size - 1
  proved require every at, gap in gaps { gap == walled or gap == sorted[at + 1] - sorted[at] - 1 }
  proved require 0 <= width < walled and 0 <= open_ties <= gaps.count(gap => gap == width)
  claim result.size == 1 + gaps.count(gap => gap > width) + open_ties
  claim are_ascending(result) and every id in sorted { is_covered(id, result) }
  claim every at in 0..gaps.size {
    is_merged(sorted[at], sorted[at + 1], result) == not stays_open(gaps, at, width, open_ties)
  }

  claim every span in result { sorted.has(span.first) and sorted.has(span.last) }
  claim sorted.size <= total_size(result) <= 0xffff_ffff
  claim total_size(result) + result.size * width == least_cost(gaps, width, sorted.size)

  var spans = List<Span>(), first = sorted[0], ties_left = open_ties
  for at, gap in gaps {
    invariant ties_left == max(0, open_ties - gaps[..at].count(done => done == width))
    invariant spans.size == gaps[..at].count(done => done > width) + open_ties - ties_left
    invariant at - (sorted[at] - first) <= total_size(spans) <= first
    invariant total_size(spans) + (sorted[at] - first + 1) + (spans.size + 1) * width
      == least_cost(gaps, width, at + 1)
    invariant first <= sorted[at] and every span in spans { span.last < first }
    invariant every done in 0..at {
      (first <= sorted[done] or is_merged(sorted[done], sorted[done + 1], spans))
        == not stays_open(gaps, done, width, open_ties)
    }

    is_open_tie = gap == width and ties_left > 0
    if is_open_tie { ties_left -= 1 }
    if gap > width or is_open_tie {
      spans.push(Span { first, last: sorted[at] })
      first = sorted[at + 1]
    }
  }

  spans.push(Span { first, last: sorted[gaps.size] })
  spans
}

// Equal sets may have been filled in different orders.
pub proof fn order_is_ignored(a: Set<Id>, b: Set<Id>, walls: [Span], limit: Size) {
  require a == b, are_ascending(walls), every id in a { is_clear(id, id, walls) }
  claim cover(a, walls, limit) == cover(b, walls, limit)

  same_members_sorted(a.keys().sorted(), b.keys().sorted(), (x, y) => x < y)
  prove identical(a.keys().sorted(), b.keys().sorted())
}
