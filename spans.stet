// Covers a set of IDs with a limited number of spans, which together hold as few IDs as possible.
//
// Between each ID and the next is a gap, which is the number of unused IDs there, and may be 0.
// A gap is either merged, which wastes its IDs, or left open, which starts another span. So n spans
// allow n - 1 open gaps, and those should be the widest.

// A user or group ID. The kernel reserves the largest u32 to mean "no ID", and refuses to map it.
pub type Id = u32 where it < 0xffff_ffff

// The largest number of entries that a map may have.
pub type Limit = Size where it >= 1

// The IDs from `first` to `last`, including both.
pub data Span { first: Id, last: Id } where first <= last

pub fn Span.size(self) -> Int { Int(@last) - Int(@first) + 1 }

// Returns the spans in ascending order. Of gaps that are equally wide, the lowest stay open.
pub fn cover(ids: Set<Id>, limit: Limit) -> List<Span> {
  var sorted = ids.keys()
  sorted.sort()
  if sorted.is_empty() { return [] }

  gaps = gaps_between(sorted)
  width = widest_merged(gaps, limit - 1)

  // Spans that the wider gaps leave over go to gaps of exactly that width, unless that saves
  // nothing.
  open_ties = if width == 0 { 0 } else { limit - 1 - gaps.count(gap => gap > width) }
  split(sorted, gaps, width, open_ties)
}

fn gaps_between(sorted: [Id]) -> List<u32> {
  List.filled_by(sorted.size - 1, at => sorted[at + 1] - sorted[at] - 1)
}

// Returns the smallest width that at most `max_open` gaps exceed. It's a binary search over the
// widths, so it makes 32 passes and needs no sorted copy of the gaps.
fn widest_merged(gaps: [u32], max_open: Size) -> Int {
  var low = 0, high = Int(u32.max_value())
  while low < high {
    middle = (low + high) / 2
    if gaps.count(gap => gap > middle) <= max_open { high = middle } else { low = middle + 1 }
  }

  low
}

// Ends a span at each gap that's wider than `width`, and at the first `open_ties` that equal it.
fn split(sorted: [Id], gaps: [u32], width: Int, open_ties: Int) -> List<Span> {
  var spans = List<Span>(), first = sorted[0], ties_left = open_ties
  for at, gap in gaps {
    is_open_tie = gap == width and ties_left > 0
    if is_open_tie { ties_left -= 1 }
    if gap > width or is_open_tie {
      spans.push(Span { first, last: sorted[at] })
      first = sorted[at + 1]
    }
  }

  spans.push(Span { first, last: sorted[gaps.size] })
  spans
}
