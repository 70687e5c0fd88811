// Why no cover is smaller than the one that leaves the widest gaps open.
//
// Let a cover cost 1 for each ID that it holds, and a price for each span. Going up the IDs, each
// one then adds at least the cheaper of stretching a span to reach it, or starting a new one. No
// cover costs less than the sum of those steps, and `split` costs just that, when the price is the
// width of the widest merged gap. No span stretches over a wall, so there the step is a new span.

part of spans

spec fn step_cost(gaps: [u32], price: Int, at: Int) -> Int {
  if 0 < at <= gaps.size { 1 + min(gaps[at - 1], price) } else { 1 + price }
}

// The sum of the steps to the first `count` IDs.
spec fn least_cost(gaps: [u32], price: Int, count: Int) -> Int {
  if count <= 0 {
    0
  } else {
    least_cost(gaps, price, count - 1) + step_cost(gaps, price, count - 1)
  }
}

// The same, counting only the IDs that are in `spans`.
spec fn cost_inside(sorted: [Id], gaps: [u32], price: Int, count: Int, spans: [Span]) -> Int {
  if not 0 < count <= sorted.size { return 0 }
  step = if is_covered(sorted[count - 1], spans) { step_cost(gaps, price, count - 1) } else { 0 }
  cost_inside(sorted, gaps, price, count - 1, spans) + step
}

proof fn no_cover_costs_less(sorted: [Id], gaps: [u32], walls: [Span], price: Int, spans: [Span]) {
  require is_increasing(sorted), are_gaps_of(gaps, sorted, walls), are_clear(spans, walls)
  require price >= 0, every id in sorted { is_covered(id, spans) }
  claim least_cost(gaps, price, sorted.size) <= total_size(spans) + spans.size * price

  // Every step is inside a cover, and any spans cost at least the steps that are inside them.
  prove cost_inside(sorted, gaps, price, sorted.size, spans) == least_cost(gaps, price, sorted.size)

  spans_pay_for_their_steps(sorted, gaps, walls, price, spans)
}

proof fn spans_pay_for_their_steps(
  sorted: [Id],
  gaps: [u32],
  walls: [Span],
  price: Int,
  spans: [Span],
) {
  require is_increasing(sorted), are_gaps_of(gaps, sorted, walls), are_clear(spans, walls)
  require price >= 0
  claim cost_inside(sorted, gaps, price, sorted.size, spans)
    <= total_size(spans) + spans.size * price

  if spans.last() is some(last) {
    rest = spans[..spans.size - 1]
    spans_pay_for_their_steps(sorted, gaps, walls, price, rest)
    one_span_pays_for_its_steps(sorted, gaps, walls, price, sorted.size, last)
  }
}

// The step into a span costs at most 1 + price, and the later ones add up to at most its length.
proof fn one_span_pays_for_its_steps(
  sorted: [Id],
  gaps: [u32],
  walls: [Span],
  price: Int,
  count: Int,
  span: Span,
) {
  require is_increasing(sorted), are_gaps_of(gaps, sorted, walls)
  require is_clear(span.first, span.last, walls), price >= 0, 0 <= count <= sorted.size
  claim cost_inside(sorted, gaps, price, count, [span])
    <= if count > 0 and sorted[count - 1] >= span.first {
      min(sorted[count - 1], span.last) - span.first + 1 + price
    } else {
      0
    }

  if count > 0 {
    one_span_pays_for_its_steps(sorted, gaps, walls, price, count - 1, span)
  }
}
