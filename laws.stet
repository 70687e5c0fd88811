// What's proved of two calls together, or of one special kind of request.

part of extentmap

// Files on the host keep their owners only if the map does. So it mustn't depend on the order of
// the layers, or on the order in which a disk lists its files.
pub proof fn the_same_ids_get_the_same_map(a: Set<Id>, b: Set<Id>, host: HostRange, limit: Limit) {
  require a == b
  claim if fit_ids(a, host, limit) returns map { fit_ids(b, host, limit) returns map }

  spans.order_is_ignored(a, b, [], limit)
}

// As for a pooled map, the order in which the IDs were found mustn't matter, and nor must the
// pins'.
pub proof fn the_same_request_gets_the_same_map(
  ids: Set<Id>,
  same_ids: Set<Id>,
  request: MapRequest,
  same: MapRequest,
  limit: Limit,
) {
  require ids == same_ids, request.host == same.host, request.extra_ids == same.extra_ids
  require is_permutation(request.pins, same.pins)
  claim if fit_pinned_ids(ids, request, limit) returns map {
    fit_pinned_ids(same_ids, same, limit) returns map
  }

  if fit_pinned_ids(ids, request, limit) returns _ {
    prove pin_rules.are_good(request.pins)
    covers_agree(ids, same_ids, request, same, limit)
    pin_rules.order_is_ignored(:host, request.pins, same.pins)
    if place_around_pins(cover_unpinned_ids(ids, request, limit).spans, request) returns fitted {
      entries_agree(fitted, request, same)
    }
  }
}

spec fn are_given_back(extents: [Extent], pins: [Pin]) -> Bool {
  pins.size == extents.size and every at, extent in extents { is_entry_for(extent, pins[at]) }
}

// Files in volumes keep their owners only if a map can be carried over.
pub proof fn a_map_given_back_stays_the_same(
  ids: Set<Id>,
  request: MapRequest,
  again: MapRequest,
  limit: Limit,
) {
  require again.host == request.host, identical(again.extra_ids, request.extra_ids)
  claim if fit_pinned_ids(ids, request, limit) returns map
      and are_given_back(map.extents, again.pins) {
    fit_pinned_ids(ids, again, limit) returns same and same.extents == map.extents
  }

  if fit_pinned_ids(ids, request, limit) returns map and are_given_back(map.extents, again.pins) {
    entries_are_good_pins(map, ids, request, again, limit)
    pinned_ids_need_no_spans(cover_unpinned_ids(ids, again, limit), ids, again, limit)
    prove fit_pinned_ids(ids, again, limit) returns _
    pins_alone_are_the_entries(map.extents, again)
  }
}

// With no pin in the range, all of it is available, and the extents are packed from its start.
pub proof fn pins_outside_the_range_leave_it_whole(
  ids: Set<Id>,
  request: MapRequest,
  limit: Limit,
) {
  require every pin in request.pins {
    pin_rules.are_apart(pin.host_start, pin.count, request.host.start, request.host.count)
  }

  claim if fit_pinned_ids(ids, request, limit) returns map {
    are_packed_from(request.host.start, fitted_in(map.extents, request.pins))
  }

  claim if fit_pinned_ids(ids, request, limit) fails MapProblem(problem) {
    problem is not :pins_in_the_way(_)
      and if problem is :host_range_too_small(error) { error.available == request.host.count }
  }

  prove free_count(request) == request.host.count
}

// Someone whose pins are in the way asks for the range that they're told of. It mustn't fail them
// again or be longer than they need, and they mustn't be told to give up if some range would do.
pub proof fn just_the_ranges_of_the_least_count_or_more_succeed(
  ids: Set<Id>,
  request: MapRequest,
  again: MapRequest,
  limit: Limit,
) {
  require again.host.start == request.host.start
  require identical(again.pins, request.pins), identical(again.extra_ids, request.extra_ids)
  claim if fit_pinned_ids(ids, request, limit) fails MapProblem(:pins_in_the_way(error)) {
    is_long_enough = error.least_count is some(count) and count <= again.host.count
    (if fit_pinned_ids(ids, again, limit) returns _ { is_long_enough })
      and if fit_pinned_ids(ids, again, limit) fails { not is_long_enough }
  }

  if fit_pinned_ids(ids, request, limit) fails MapProblem(:pins_in_the_way(_)) {
    covers_agree(ids, ids, request, again, limit)
    cover = cover_unpinned_ids(ids, request, limit).spans
    taken = pin_rules.spans_on(:host, request.pins)
    placing.just_the_long_enough_ranges_fit(cover, request.host, taken)
    placing.just_the_long_enough_ranges_fit(cover, again.host, taken)
    if request.host.count <= again.host.count {
      start = request.host.start
      placing.a_longer_range_has_no_fewer_clear_ids(
        start,
        start + request.host.count,
        start + again.host.count,
        taken,
      )
    }
  }
}
