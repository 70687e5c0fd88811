// Why a cover keeps off the walls if it leaves the walled gaps open, and why it has to leave them.

part of spans

// Counts the spans that start at or below an ID. Past each walled gap there's at least one more.
proof fn each_wall_costs_a_span(sorted: [Id], gaps: [u32], walls: [Span], at: Int, spans: [Span]) {
  require is_increasing(sorted), are_gaps_of(gaps, sorted, walls), 0 <= at <= gaps.size
  require are_clear(spans, walls), every id in sorted { is_covered(id, spans) }
  claim 1 + gaps[..at].count(gap => gap == walled) <= spans.count(span => span.first <= sorted[at])

  if at > 0 { each_wall_costs_a_span(sorted, gaps, walls, at - 1, spans) }
}

proof fn open_walled_gaps_keep_spans_clear(
  sorted: [Id],
  gaps: [u32],
  walls: [Span],
  spans: [Span],
) {
  require is_increasing(sorted), are_gaps_of(gaps, sorted, walls)
  require every id in sorted { is_clear(id, id, walls) }
  require every span in spans { sorted.has(span.first) and sorted.has(span.last) }
  require every at, gap in gaps {
    if gap == walled { not is_merged(sorted[at], sorted[at + 1], spans) }
  }

  claim are_clear(spans, walls)

  prove every span in spans { is_clear(span.first, span.last, walls) } by {
    prove every at in 0..sorted.size {
      if span.first <= sorted[at] <= span.last { is_clear(span.first, sorted[at], walls) }
    }
  }
}
