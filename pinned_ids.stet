// Fits one map over IDs that are already known, around the entries that the caller has pinned.

part of extentmap

// What the caller gives for one map.
pub data MapRequest {
  // Where the fitted extents get their host IDs, of those that no pin has.
  host: HostRange,
  // These count as in use, whether or not a file has them.
  extra_ids: Set<Id>,
  // In any order.
  pins: List<Pin>,
}

// Returns the map of at most `max_extents` entries that has the request's pins, covers `ids` and
// the extra IDs, and wastes the fewest host IDs.
export fn fit_pinned_ids(ids: Set<Id>, request: MapRequest, max_extents: Limit) -> IdMap
    fails MapProblem {
  claim if succeeds { is_best_pinned_map(result, ids, request, max_extents) }
  claim if fails MapProblem(problem) { is_first_problem(problem, ids, request, max_extents) }
  claim never panics
  claim terminates

  if pin_rules.find_bad(request.pins) is some(bad) { fail :bad_pin(bad) }

  walls = pin_rules.spans_on(:container, request.pins)
  unpinned = unpinned_ids(ids, request, walls)
  cover = spans.cover(unpinned, walls, max(max_extents - walls.size, 0))

  entries = walls.size + cover.size
  if entries > max_extents {
    fail :limit_too_small(LimitTooSmall { needed: entries, given: max_extents })
  }

  taken = pin_rules.spans_on(:host, request.pins)
  needed = u32(cover.sum(span => span.size()))
  available = placing.clear_count(request.host.start, request.host.count, taken)
  proof clear_ids_are_free(taken, request)
  if needed > available {
    fail :host_range_too_small(HostRangeTooSmall { needed, available })
  }

  fitted = placing.place(cover, request.host, taken) else {
    prove cannot_be_placed(cover, request) by { no_clear_starts_are_free(cover, taken, request) }
    prove completes_pins(cover, unpinned, request.pins, max_extents)
    prove is_fewest_needed(needed, unpinned, request.pins, max_extents)
    least_count = placing.shortest_range(cover, request.host.start, taken)
    fail :pins_in_the_way(PinsInTheWay { needed, available, least_count })
  }

  proof lowest_clear_is_in_order(fitted, taken, request)
  extents = with_pins(fitted, request)
  prove every id: Id {
    if ids.has(id) or request.extra_ids.has(id) {
      extents.count(extent => is_inside(id, extent)) == 1
    }
  } by {
    prove if unpinned.has(id) {
      any extent in fitted { is_inside(id, extent) }
    }

    prove any extent in extents { is_inside(id, extent) }
    inside_just_one(id, extents)
  }

  prove is_fewest_needed(needed, unpinned, request.pins, max_extents)
  prove are_merged_around_pins(fitted, unpinned, request.pins)

  IdMap { extents, wasted: u32(needed - unpinned.size) }
}

spec fn are_walls_of(walls: [Span], pins: [Pin]) -> Bool {
  spans.are_ascending(walls) and every first: Id, last: Id {
    spans.is_clear(first, last, walls) == avoids_pins(first, last, pins)
  }
}

fn unpinned_ids(ids: Set<Id>, request: MapRequest, walls: [Span]) -> Set<Id> {
  proved require are_walls_of(walls, request.pins)
  claim are_unpinned(result, ids, request)
  claim terminates
  claim never panics

  var unpinned = Set<Id>()
  for id in ids.union(request.extra_ids) {
    if not spans.touches_a_wall(id, id, walls) { unpinned.add(id) }
  }

  unpinned
}

// The extents keep to the range, and clash with neither each other nor the pins.
spec fn have_room(fitted: [Extent], request: MapRequest) -> Bool {
  are_sorted_and_apart(fitted) and every extent in fitted {
    is_allowed(extent, request.host)
      and is_free(extent.host_start, extent.count, request)
      and avoids_pins(
        extent.container_start,
        extent.container_start + extent.count - 1,
        request.pins,
      )
  }
}

fn with_pins(fitted: [Extent], request: MapRequest) -> List<Extent> {
  proved require pin_rules.are_good(request.pins) and have_room(fitted, request)
  claim result.size == fitted.size + request.pins.size and are_sorted_and_share_nothing(result)
  claim every pin in request.pins {
    any extent in result { is_entry_for(extent, pin) }
  }

  claim identical(fitted_in(result, request.pins), fitted)
  claim terminates
  claim never panics
  claim every extent: Extent {
    result.has(extent) == (fitted.has(extent) or is_pinned(extent, request.pins))
  }

  pinned = request.pins.map(pin => Extent {
    container_start: Id(pin.container_start),
    host_start: Id(pin.host_start),
    count: pin.count,
  })

  spec pin_entries = pinned
  extents = (fitted + pinned).sorted_by(extent => extent.container_start)
  proof fitted_keep_their_order(extents, fitted, pin_entries, request.pins)
  extents
}
