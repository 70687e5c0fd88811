// Covers a set of IDs with a limited number of spans, which together hold as few IDs as possible.
//
// Between each ID and the next is a gap, which is the number of unused IDs there, and may be 0.
// A gap is either merged, which wastes its IDs, or left open, which starts another span. So n spans
// allow n - 1 open gaps, and those should be the widest.

part proofs/smallest, proofs/ties

// A user or group ID. The kernel reserves the largest u32 to mean "no ID", and refuses to map it.
pub type Id = u32 where it < 0xffff_ffff

// The largest number of entries that a map may have.
pub type Limit = Size where it >= 1

// The IDs from `first` to `last`, including both.
pub data Span { first: Id, last: Id } where first <= last

pub fn Span.size(self) -> Int { Int(@last) - Int(@first) + 1 }

pub spec fn is_covered(id: Int, spans: [Span]) -> Bool {
  any span in spans { span.first <= id <= span.last }
}

pub spec fn total_size(spans: [Span]) -> Int { spans.sum(span => span.last - span.first + 1) }

pub spec fn are_ascending(spans: [Span]) -> Bool {
  every later in 0..spans.size {
    every earlier in 0..later { spans[earlier].last < spans[later].first }
  }
}

// Any spans within the limit that cover the IDs. They needn't be sorted, or even apart.
pub spec fn is_cover(spans: [Span], ids: Set<Id>, limit: Int) -> Bool {
  spans.size <= limit and every id in ids { is_covered(id, spans) }
}

// No ID lies between these two, so they're the two sides of a gap.
pub spec fn are_neighbors(low: Id, high: Id, ids: Set<Id>) -> Bool {
  ids.has(low) and ids.has(high) and low < high and every id in ids { id <= low or high <= id }
}

pub spec fn is_merged(low: Id, high: Id, spans: [Span]) -> Bool {
  any span in spans { span.first <= low and high <= span.last }
}

// A gap that's open isn't empty. Each merged gap is narrower than it, or as wide and higher.
pub spec fn are_merged_in_order(spans: [Span], ids: Set<Id>) -> Bool {
  every low: Id, high: Id {
    if are_neighbors(low, high, ids) and not is_merged(low, high, spans) {
      high - low > 1 and every from: Id, to: Id {
        if are_neighbors(from, to, ids) and is_merged(from, to, spans) {
          to - from < high - low or (to - from == high - low and from > low)
        }
      }
    }
  }
}

spec fn is_increasing(sorted: [Id]) -> Bool {
  every later in 0..sorted.size {
    every earlier in 0..later { sorted[earlier] < sorted[later] }
  }
}

spec fn are_gaps_of(gaps: [u32], sorted: [Id]) -> Bool {
  gaps.size == sorted.size - 1
    and every at in 0..gaps.size { gaps[at] == sorted[at + 1] - sorted[at] - 1 }
}

// Returns the spans in ascending order. Of gaps that are equally wide, the lowest stay open.
pub fn cover(ids: Set<Id>, limit: Limit) -> List<Span> {
  claim is_cover(result, ids, limit) and are_ascending(result)
  claim are_merged_in_order(result, ids)
  claim ids.size <= total_size(result) <= 0xffff_ffff
  claim every rival: List<Span> {
    if is_cover(rival, ids, limit) { total_size(result) <= total_size(rival) }
  }

  var sorted = ids.keys()
  sorted.sort()
  if sorted.is_empty() { return [] }

  gaps = gaps_between(sorted)
  width = widest_merged(gaps, limit - 1)

  // Spans that the wider gaps leave over go to gaps of exactly that width, unless that saves
  // nothing.
  open_ties = if width == 0 { 0 } else { limit - 1 - gaps.count(gap => gap > width) }
  spans = split(sorted, gaps, width, open_ties)

  // Either spans cost nothing, or a rival can't save on their price by having fewer than we do.
  prove width == 0 or spans.size == limit
  prove every rival: List<Span> {
    if is_cover(rival, ids, limit) { total_size(spans) <= total_size(rival) }
  } by {
    no_cover_costs_less(sorted, width, rival)
  }

  proof open_gaps_are_in_order(ids, sorted, gaps, width, open_ties, spans)

  spans
}

fn gaps_between(sorted: [Id]) -> List<u32> {
  proved require sorted.size > 0 and is_increasing(sorted)
  claim are_gaps_of(result, sorted)

  List.filled_by(sorted.size - 1, at => sorted[at + 1] - sorted[at] - 1)
}

// Returns the smallest width that at most `max_open` gaps exceed. It's a binary search over the
// widths, so it makes 32 passes and needs no sorted copy of the gaps.
fn widest_merged(gaps: [u32], max_open: Size) -> Int {
  claim result >= 0 and gaps.count(gap => gap > result) <= max_open
  claim result == 0 or gaps.count(gap => gap >= result) > max_open

  var low = 0, high = Int(u32.max_value())
  while low < high {
    middle = (low + high) / 2
    if gaps.count(gap => gap > middle) <= max_open { high = middle } else { low = middle + 1 }
  }

  low
}

// Ends a span at each gap that's wider than `width`, and at the first `open_ties` that equal it.
fn split(sorted: [Id], gaps: [u32], width: Int, open_ties: Int) -> List<Span> {
  proved require is_increasing(sorted) and are_gaps_of(gaps, sorted)
  proved require width >= 0 and 0 <= open_ties <= gaps.count(gap => gap == width)
  claim result.size == 1 + gaps.count(gap => gap > width) + open_ties
  claim are_ascending(result) and every id in sorted { is_covered(id, result) }
  claim every at in 0..gaps.size {
    is_merged(sorted[at], sorted[at + 1], result) == not stays_open(gaps, at, width, open_ties)
  }

  claim sorted.size <= total_size(result) <= 0xffff_ffff
  claim total_size(result) + result.size * width == least_cost(sorted, width, sorted.size)

  var spans = List<Span>(), first = sorted[0], ties_left = open_ties
  for at, gap in gaps {
    invariant ties_left == max(0, open_ties - gaps[..at].count(done => done == width))
    invariant spans.size == gaps[..at].count(done => done > width) + open_ties - ties_left
    invariant at - (sorted[at] - first) <= total_size(spans) <= first
    invariant total_size(spans) + (sorted[at] - first + 1) + (spans.size + 1) * width
      == least_cost(sorted, width, at + 1)
    invariant first <= sorted[at] and every span in spans { span.last < first }
    invariant every done in 0..at {
      (first <= sorted[done] or is_merged(sorted[done], sorted[done + 1], spans))
        == not stays_open(gaps, done, width, open_ties)
    }

    is_open_tie = gap == width and ties_left > 0
    if is_open_tie { ties_left -= 1 }
    if gap > width or is_open_tie {
      spans.push(Span { first, last: sorted[at] })
      first = sorted[at + 1]
    }
  }

  spans.push(Span { first, last: sorted[gaps.size] })
  spans
}

// Equal sets may have been filled in different orders.
pub proof fn order_is_ignored(a: Set<Id>, b: Set<Id>, limit: Limit) {
  require a == b
  claim cover(a, limit) == cover(b, limit)

  same_members_sorted(a.keys().sorted(), b.keys().sorted(), (x, y) => x < y)
  prove identical(a.keys().sorted(), b.keys().sorted())
}
