// Why a range's clear IDs can be counted by subtracting each taken span's share.

part of placing

spec fn overlap(span: Span, from: Int, end: Int) -> Int {
  max(min(span.last + 1, end) - max(span.first, from), 0)
}

proof fn spans_take_their_overlaps(from: Int, end: Int, taken: [Span]) {
  require from <= end, spans.are_ascending(taken)
  decreases end - from
  claim range_list(from, end).count(id => spans.is_clear(id, id, taken))
    == end - from - taken.sum(span => overlap(span, from, end))

  if from < end { spans_take_their_overlaps(from, end - 1, taken) }
}
