// Fits one map over IDs that are already known, around the entries that the caller has pinned.

part of extentmap

// What the caller gives for one map.
pub data MapRequest {
  // Where the fitted extents get their host IDs, of those that no pin has.
  host: HostRange,
  // These count as in use, whether or not a file has them.
  extra_ids: Set<Id>,
  // In any order.
  pins: List<Pin>,
}

// Returns the map of at most `max_extents` entries that has the request's pins, covers `ids` and
// the extra IDs, and wastes the fewest host IDs.
export fn fit_pinned_ids(ids: Set<Id>, request: MapRequest, max_extents: Limit) -> IdMap
    fails MapProblem {
  claim if succeeds { is_best_pinned_map(result, ids, request, max_extents) }
  claim if fails MapProblem(problem) { is_first_problem(problem, ids, request, max_extents) }
  claim never panics
  claim terminates

  if pin_rules.find_bad(request.pins) is some(bad) { fail :bad_pin(bad) }

  cover = cover_unpinned_ids(ids, request, max_extents)
  entries = request.pins.size + cover.spans.size
  if entries > max_extents {
    fail :limit_too_small(LimitTooSmall { needed: entries, given: max_extents })
  }

  fitted = place_around_pins(cover.spans, request)
  map = IdMap { extents: with_pins(fitted, request), wasted: cover.wasted }
  proof a_placed_cover_is_the_best_map(map, fitted, cover, ids, request, max_extents)
  map
}

// The container IDs of the fitted extents, and how many of those aren't in use.
data Cover { spans: List<Span>, wasted: u32 }

// Covers the IDs in use that no pin has, with the entries that the pins leave of the limit. If
// those are too few, it uses as few spans as possible.
fn cover_unpinned_ids(ids: Set<Id>, request: MapRequest, limit: Limit) -> Cover {
  proved require pin_rules.are_good(request.pins)
  claim any unpinned: Set<Id> {
    are_unpinned(unpinned, ids, request) and is_best_cover(result, unpinned, request.pins, limit)
  }

  walls = pin_rules.spans_on(:container, request.pins)
  unpinned = unpinned_ids(ids, request, walls)
  cover = spans.cover(unpinned, walls, max(limit - walls.size, 0))
  wasted = u32(cover.sum(span => span.size()) - unpinned.size)
  Cover { spans: cover, wasted }
}

fn unpinned_ids(ids: Set<Id>, request: MapRequest, walls: [Span]) -> Set<Id> {
  proved require are_walls_of(walls, request.pins)
  claim are_unpinned(result, ids, request)
  claim terminates
  claim never panics

  var unpinned = Set<Id>()
  for id in ids.union(request.extra_ids) {
    if not spans.touches_a_wall(id, id, walls) { unpinned.add(id) }
  }

  unpinned
}

// Gives the spans host IDs from the request's range, of those that no pin has.
fn place_around_pins(cover: [Span], request: MapRequest) -> List<Extent> fails MapProblem {
  proved require pin_rules.are_good(request.pins) and spans.are_ascending(cover)
  proved require spans.total_size(cover) <= 0xffff_ffff
  claim if succeeds { is_placing_of(result, cover, request) }
  claim if fails MapProblem(problem) { is_placing_problem(problem, cover, request) }

  taken = pin_rules.spans_on(:host, request.pins)
  needed = u32(cover.sum(span => span.size()))
  available = placing.clear_count(request.host.start, request.host.count, taken)
  proof clear_ids_are_free(taken, request)
  if needed > available {
    fail :host_range_too_small(HostRangeTooSmall { needed, available })
  }

  fitted = placing.place(cover, request.host, taken) else {
    proof no_clear_starts_are_free(cover, taken, request)
    least_count = placing.shortest_range(cover, request.host.start, taken)
    fail :pins_in_the_way(PinsInTheWay { needed, available, least_count })
  }

  proof lowest_clear_is_in_order(fitted, taken, request)
  fitted
}

// Sorts the pins in among the fitted extents.
fn with_pins(fitted: [Extent], request: MapRequest) -> List<Extent> {
  proved require pin_rules.are_good(request.pins) and have_room(fitted, request)
  claim are_entries_of(result, fitted, request.pins)
  claim terminates
  claim never panics

  pinned = request.pins.map(pin => Extent {
    container_start: Id(pin.container_start),
    host_start: Id(pin.host_start),
    count: pin.count,
  })

  spec pin_entries = pinned
  extents = (fitted + pinned).sorted_by(extent => extent.container_start)
  proof fitted_keep_their_order(extents, fitted, pin_entries, request.pins)
  extents
}
