// What the exports claim of a map or a problem. The three whole rules come first, and then the
// terms that they use. Nothing here runs.

part of extentmap

// The rule for a pooled map, which has no pins.
spec fn is_best_map(map: IdMap, ids: Set<Id>, host: HostRange, limit: Int) -> Bool {
  (every id in ids { map.extents.count(extent => is_inside(id, extent)) == 1 })
    and are_sorted_and_apart(map.extents)
    and are_packed_from(host.start, map.extents)
    and map.extents.size <= limit
    and (every extent in map.extents { is_allowed(extent, host) })
    and is_fewest_needed(mapped_count(map.extents), ids, [], limit)
    and are_merged_around_pins(map.extents, ids, [])
    and map.wasted == mapped_count(map.extents) - ids.size
}

// The rule for a map with pins. Its `fitted` extents are the entries that aren't pins.
spec fn is_best_pinned_map(map: IdMap, ids: Set<Id>, request: MapRequest, limit: Int) -> Bool {
  fitted = fitted_in(map.extents, request.pins)
  pin_rules.are_good(request.pins)
    and (every pin in request.pins {
      any extent in map.extents { is_entry_for(extent, pin) }
    })
    and (every id: Id {
      if ids.has(id) or request.extra_ids.has(id) {
        map.extents.count(extent => is_inside(id, extent)) == 1
      }
    })
    and are_sorted_and_share_nothing(map.extents)
    and map.extents.size <= limit
    and are_placed_in_order(fitted, request)
    and are_consecutive_if_free(fitted, request)
    and (every extent in fitted { is_allowed(extent, request.host) })
    and any unpinned: Set<Id> {
      are_unpinned(unpinned, ids, request)
        and is_fewest_needed(mapped_count(fitted), unpinned, request.pins, limit)
        and are_merged_around_pins(fitted, unpinned, request.pins)
        and map.wasted == mapped_count(fitted) - unpinned.size
    }
}

// The problem is real, its numbers are exact, and none that should come before it applies.
spec fn is_first_problem(
  problem: MapProblem,
  ids: Set<Id>,
  request: MapRequest,
  limit: Int,
) -> Bool {
  match problem {
    :bad_pin(bad) => pin_rules.is_really_bad(bad, request.pins)
    :limit_too_small(error) => pin_rules.are_good(request.pins)
      and error.needed > limit
      and error.given == limit
      and any unpinned: Set<Id> {
        are_unpinned(unpinned, ids, request)
          and is_least_limit(error.needed, unpinned, request.pins)
      }
    :host_range_too_small(error) => pin_rules.are_good(request.pins)
      and error.needed > error.available
      and error.available == free_count(request)
      and any unpinned: Set<Id> {
        are_unpinned(unpinned, ids, request)
          and is_fewest_needed(error.needed, unpinned, request.pins, limit)
      }
    :pins_in_the_way(error) => pin_rules.are_good(request.pins)
      and error.needed <= error.available
      and error.available == free_count(request)
      and (every start: Int { not is_free(start, error.needed, request) })
      and (if error.least_count is some(count) { request.host.start + count <= 0xffff_ffff })
      and any unpinned: Set<Id> {
        are_unpinned(unpinned, ids, request)
          and is_fewest_needed(error.needed, unpinned, request.pins, limit)
          and any cover: List<Span> {
            completes_pins(cover, unpinned, request.pins, limit)
              and spans.are_ascending(cover)
              and spans.total_size(cover) == error.needed
              and cannot_be_placed(cover, request)
          }
      }
  }
}

spec fn is_inside(id: Int, extent: Extent) -> Bool {
  extent.container_start <= id < extent.container_start + extent.count
}

spec fn share_an_extent(low: Id, high: Id, extents: [Extent]) -> Bool {
  any extent in extents { is_inside(low, extent) and is_inside(high, extent) }
}

spec fn is_entry_for(extent: Extent, pin: Pin) -> Bool {
  extent.container_start == pin.container_start
    and extent.host_start == pin.host_start
    and extent.count == pin.count
}

spec fn is_pinned(extent: Extent, pins: [Pin]) -> Bool {
  any pin in pins { is_entry_for(extent, pin) }
}

spec fn fitted_in(extents: [Extent], pins: [Pin]) -> [Extent] {
  extents.filter(extent => not is_pinned(extent, pins))
}

// The entries go up in the container, and no two share an ID there or on the host.
spec fn are_sorted_and_share_nothing(extents: [Extent]) -> Bool {
  every later in 0..extents.size {
    every earlier in 0..later {
      extents[earlier].container_start + extents[earlier].count <= extents[later].container_start
        and pin_rules.are_apart(
          extents[earlier].host_start,
          extents[earlier].count,
          extents[later].host_start,
          extents[later].count,
        )
    }
  }
}

// No pin has any of the container IDs from `first` to `last`.
spec fn avoids_pins(first: Int, last: Int, pins: [Pin]) -> Bool {
  every pin in pins {
    pin.container_start + pin.count <= first or last < pin.container_start
  }
}

// `unpinned` has just the IDs that are in use and that no pin covers.
spec fn are_unpinned(unpinned: Set<Id>, ids: Set<Id>, request: MapRequest) -> Bool {
  every id: Id {
    unpinned.has(id)
      == ((ids.has(id) or request.extra_ids.has(id)) and avoids_pins(id, id, request.pins))
  }
}

// These spans and the pins together make a map that's within the limit.
spec fn completes_pins(cover: [Span], unpinned: Set<Id>, pins: [Pin], limit: Int) -> Bool {
  spans.is_cover(cover, unpinned, limit - pins.size)
    and every span in cover { avoids_pins(span.first, span.last, pins) }
}

// Some map with the pins takes `count` IDs from the range, and none within the limit takes fewer.
spec fn is_fewest_needed(count: Int, unpinned: Set<Id>, pins: [Pin], limit: Int) -> Bool {
  (any cover: List<Span> {
    completes_pins(cover, unpinned, pins, limit) and spans.total_size(cover) == count
  })
    and every cover: List<Span> {
      if completes_pins(cover, unpinned, pins, limit) { count <= spans.total_size(cover) }
    }
}

spec fn is_least_limit(limit: Int, unpinned: Set<Id>, pins: [Pin]) -> Bool {
  (any cover: List<Span> { completes_pins(cover, unpinned, pins, limit) })
    and every cover: List<Span> { not completes_pins(cover, unpinned, pins, limit - 1) }
}

// A gap with a pin in it can't be merged, so it may be open however narrow it is.
spec fn are_merged_around_pins(fitted: [Extent], unpinned: Set<Id>, pins: [Pin]) -> Bool {
  spans.follows_merge_order(
    unpinned,
    (low, high) => avoids_pins(low, high, pins),
    (low, high) => share_an_extent(low, high, fitted),
  )
}

// The `count` host IDs from `start` on are all in the range, and no pin has any of them.
spec fn is_free(start: Int, count: Int, request: MapRequest) -> Bool {
  request.host.start <= start
    and start + count <= request.host.start + request.host.count
    and every pin in request.pins { pin_rules.are_apart(pin.host_start, pin.count, start, count) }
}

spec fn free_count(request: MapRequest) -> Int {
  range_list(request.host.start, request.host.start + request.host.count)
    .count(id => is_free(id, 1, request))
}

// Each extent has the lowest free block of host IDs that's above the extent before it.
spec fn are_placed_in_order(fitted: [Extent], request: MapRequest) -> Bool {
  every at, extent in fitted {
    from = host_end(fitted[..at], request.host)
    from <= extent.host_start
      and is_free(extent.host_start, extent.count, request)
      and every start in from..extent.host_start { not is_free(start, extent.count, request) }
  }
}

// The extents take consecutive host IDs from the lowest free one, unless those aren't all free.
spec fn are_consecutive_if_free(fitted: [Extent], request: MapRequest) -> Bool {
  every lowest: Int {
    if is_free(lowest, mapped_count(fitted), request)
        and (every id in request.host.start..lowest { not is_free(id, 1, request) }) {
      are_packed_from(lowest, fitted)
    }
  }
}

// However the spans are put on the host, whole and in order, one gets an ID that isn't free.
spec fn cannot_be_placed(cover: [Span], request: MapRequest) -> Bool {
  every starts: List<Int> {
    not (starts.size == cover.size and every at, span in cover {
      is_free(starts[at], span.size(), request)
        and (at + 1 == cover.size or starts[at] + span.size() <= starts[at + 1])
    })
  }
}
