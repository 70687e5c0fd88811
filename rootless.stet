// Fits the maps of a rootless container, around the entries that the caller has pinned.

part of extentmap

// What the caller gives for one map.
pub data MapRequest {
  // Where the fitted extents get their host IDs, of those that no pin has.
  host: HostRange,
  // These count as in use, whether or not a file has them.
  extra_ids: Set<Id>,
  // In any order.
  pins: List<Pin>,
}

// Every map with these pins has at least `needed` entries.
pub data LimitTooSmall { needed: Size, given: Limit }

LimitTooSmall is Shown {
  fn text(self) -> Text {
    "the limit is too low: {@needed} entries needed, {@given} allowed"
  }
}

// Enough host IDs are free, but the fitted extents don't fit between the pins whole and in order.
pub data PinsInTheWay {
  needed: u32,
  available: u32,
  // The count of the shortest range from the same start with which this map can be made. It's none
  // if such a range would reach the reserved ID.
  least_count: u32?,
}

PinsInTheWay is Shown {
  fn text(self) -> Text {
    range = if @least_count is some(count) {
      "a range of {count}"
    } else {
      "no range from that start"
    }

    "pins are in the way: {@needed} host IDs needed, {@available} available but not in a row; "
      + "{range} would do"
  }
}

// Why a map can't be made. If several apply, it's the first of them.
pub type MapProblem =
  | bad_pin(BadPin)
  | limit_too_small(LimitTooSmall)
  | host_range_too_small(HostRangeTooSmall)
  | pins_in_the_way(PinsInTheWay)

MapProblem is Shown {
  fn text(self) -> Text {
    match self {
      :bad_pin(problem) => "{problem}"
      :limit_too_small(problem) => "{problem}"
      :host_range_too_small(problem) => "{problem}"
      :pins_in_the_way(problem) => "{problem}"
    }
  }
}

pub type MapKind = user | group

// Says which of the two maps can't be made, and why.
pub data MapError { map: MapKind, problem: MapProblem }

MapError is Shown {
  fn text(self) -> Text { "{@map.name} map: {@problem}" }
}

// What to write to a container's uid_map and gid_map.
pub data RootlessMaps { users: IdMap, groups: IdMap }

spec fn is_entry_for(extent: Extent, pin: Pin) -> Bool {
  extent.container_start == pin.container_start
    and extent.host_start == pin.host_start
    and extent.count == pin.count
}

spec fn is_pinned(extent: Extent, pins: [Pin]) -> Bool {
  any pin in pins { is_entry_for(extent, pin) }
}

spec fn fitted_in(extents: [Extent], pins: [Pin]) -> [Extent] {
  extents.filter(extent => not is_pinned(extent, pins))
}

// No pin has any of the container IDs from `first` to `last`.
spec fn avoids_pins(first: Int, last: Int, pins: [Pin]) -> Bool {
  every pin in pins {
    pin.container_start + pin.count <= first or last < pin.container_start
  }
}

// The `count` host IDs from `start` on are all in the range, and no pin has any of them.
spec fn is_free(start: Int, count: Int, request: MapRequest) -> Bool {
  request.host.start <= start
    and start + count <= request.host.start + request.host.count
    and every pin in request.pins { pin_rules.are_apart(pin.host_start, pin.count, start, count) }
}

spec fn free_count(request: MapRequest) -> Int {
  range_list(request.host.start, request.host.start + request.host.count)
    .count(id => is_free(id, 1, request))
}

// Each extent has the lowest free block of host IDs that's above the extent before it.
spec fn are_placed_in_order(fitted: [Extent], request: MapRequest) -> Bool {
  every at, extent in fitted {
    from = host_end(fitted[..at], request.host)
    from <= extent.host_start
      and is_free(extent.host_start, extent.count, request)
      and every start in from..extent.host_start { not is_free(start, extent.count, request) }
  }
}

// The extents take consecutive host IDs from the lowest free one, unless those aren't all free.
spec fn are_consecutive_if_free(fitted: [Extent], request: MapRequest) -> Bool {
  every lowest: Int {
    if is_free(lowest, mapped_count(fitted), request)
        and (every id in request.host.start..lowest { not is_free(id, 1, request) }) {
      are_packed_from(lowest, fitted)
    }
  }
}

// However the spans are put on the host, whole and in order, one gets an ID that isn't free.
spec fn cannot_be_placed(cover: [Span], request: MapRequest) -> Bool {
  every starts: List<Int> {
    not (starts.size == cover.size and every at, span in cover {
      is_free(starts[at], span.size(), request)
        and (at + 1 == cover.size or starts[at] + span.size() <= starts[at + 1])
    })
  }
}

// `unpinned` has just the IDs that are in use and that no pin covers.
spec fn are_unpinned(unpinned: Set<Id>, ids: Set<Id>, request: MapRequest) -> Bool {
  every id: Id {
    unpinned.has(id)
      == ((ids.has(id) or request.extra_ids.has(id)) and avoids_pins(id, id, request.pins))
  }
}

// These spans and the pins together make a map that's within the limit.
spec fn completes_pins(cover: [Span], unpinned: Set<Id>, pins: [Pin], limit: Int) -> Bool {
  spans.is_cover(cover, unpinned, limit - pins.size)
    and every span in cover { avoids_pins(span.first, span.last, pins) }
}

// Some map with the pins takes `count` IDs from the range, and none within the limit takes fewer.
spec fn is_fewest_needed(count: Int, unpinned: Set<Id>, pins: [Pin], limit: Int) -> Bool {
  (any cover: List<Span> {
    completes_pins(cover, unpinned, pins, limit) and spans.total_size(cover) == count
  })
    and every cover: List<Span> {
      if completes_pins(cover, unpinned, pins, limit) { count <= spans.total_size(cover) }
    }
}

spec fn is_least_limit(limit: Int, unpinned: Set<Id>, pins: [Pin]) -> Bool {
  (any cover: List<Span> { completes_pins(cover, unpinned, pins, limit) })
    and every cover: List<Span> { not completes_pins(cover, unpinned, pins, limit - 1) }
}

// A gap with a pin in it can't be merged, so it may be open however narrow it is.
spec fn are_merged_around_pins(fitted: [Extent], unpinned: Set<Id>, pins: [Pin]) -> Bool {
  spans.follows_merge_order(
    unpinned,
    (low, high) => avoids_pins(low, high, pins),
    (low, high) => share_an_extent(low, high, fitted),
  )
}

// The entries go up in the container, and no two share an ID there or on the host.
spec fn are_sorted_and_share_nothing(extents: [Extent]) -> Bool {
  every later in 0..extents.size {
    every earlier in 0..later {
      extents[earlier].container_start + extents[earlier].count <= extents[later].container_start
        and pin_rules.are_apart(
          extents[earlier].host_start,
          extents[earlier].count,
          extents[later].host_start,
          extents[later].count,
        )
    }
  }
}

spec fn is_best_pinned_map(map: IdMap, ids: Set<Id>, request: MapRequest, limit: Int) -> Bool {
  fitted = fitted_in(map.extents, request.pins)
  pin_rules.are_good(request.pins)
    and (every pin in request.pins {
      any extent in map.extents { is_entry_for(extent, pin) }
    })
    and (every id: Id {
      if ids.has(id) or request.extra_ids.has(id) {
        map.extents.count(extent => is_inside(id, extent)) == 1
      }
    })
    and are_sorted_and_share_nothing(map.extents)
    and map.extents.size <= limit
    and are_placed_in_order(fitted, request)
    and are_consecutive_if_free(fitted, request)
    and (every extent in fitted { is_allowed(extent, request.host) })
    and any unpinned: Set<Id> {
      are_unpinned(unpinned, ids, request)
        and is_fewest_needed(mapped_count(fitted), unpinned, request.pins, limit)
        and are_merged_around_pins(fitted, unpinned, request.pins)
        and map.wasted == mapped_count(fitted) - unpinned.size
    }
}

// The problem is real, its numbers are exact, and none that should come before it applies.
spec fn is_first_problem(
  problem: MapProblem,
  ids: Set<Id>,
  request: MapRequest,
  limit: Int,
) -> Bool {
  match problem {
    :bad_pin(bad) => pin_rules.is_really_bad(bad, request.pins)
    :limit_too_small(error) => pin_rules.are_good(request.pins)
      and error.needed > limit
      and error.given == limit
      and any unpinned: Set<Id> {
        are_unpinned(unpinned, ids, request)
          and is_least_limit(error.needed, unpinned, request.pins)
      }
    :host_range_too_small(error) => pin_rules.are_good(request.pins)
      and error.needed > error.available
      and error.available == free_count(request)
      and any unpinned: Set<Id> {
        are_unpinned(unpinned, ids, request)
          and is_fewest_needed(error.needed, unpinned, request.pins, limit)
      }
    :pins_in_the_way(error) => pin_rules.are_good(request.pins)
      and error.needed <= error.available
      and error.available == free_count(request)
      and (every start: Int { not is_free(start, error.needed, request) })
      and (if error.least_count is some(count) { request.host.start + count <= 0xffff_ffff })
      and any unpinned: Set<Id> {
        are_unpinned(unpinned, ids, request)
          and is_fewest_needed(error.needed, unpinned, request.pins, limit)
          and any cover: List<Span> {
            completes_pins(cover, unpinned, request.pins, limit)
              and spans.are_ascending(cover)
              and spans.total_size(cover) == error.needed
              and cannot_be_placed(cover, request)
          }
      }
  }
}

// Scans the layer folders once, and fits a map over their owners and another over their groups,
// each as `fit_pinned_ids` does. It reports a bad pin first, then a layer that can't be examined,
// then a problem with the user map, and last one with the group map.
export fn fit_rootless(
  folders: [Text],
  users: MapRequest,
  groups: MapRequest,
  max_extents: Limit,
) waits -> RootlessMaps fails io.Error | MapError {
  claim if succeeds {
    any layers.used_ids(scanned) returned ids {
      scanned == folders
        and is_best_pinned_map(result.users, ids.users, users, max_extents)
        and is_best_pinned_map(result.groups, ids.groups, groups, max_extents)
    }
  }

  claim before layers.used_ids(_) {
    pin_rules.are_good(users.pins) and pin_rules.are_good(groups.pins)
  }

  claim if fails MapError { map, problem: :bad_pin(bad) } {
    match map {
      :user => pin_rules.is_really_bad(bad, users.pins)
      :group => pin_rules.is_really_bad(bad, groups.pins) and pin_rules.are_good(users.pins)
    }
  }

  // Any other problem follows a good scan, and the group map is blamed only if a user map can be
  // made.
  claim if fails MapError { map, problem } and problem is not :bad_pin(_) {
    any layers.used_ids(scanned) returned ids {
      scanned == folders and match map {
        :user => is_first_problem(problem, ids.users, users, max_extents)
        :group => is_first_problem(problem, ids.groups, groups, max_extents)
          and any user_map: IdMap { is_best_pinned_map(user_map, ids.users, users, max_extents) }
      }
    }
  }

  // The problem is passed on whole, so what's proved of its least count holds here too.
  claim if fails MapError { map, problem } and problem is :pins_in_the_way(_) {
    any layers.used_ids(_) returned ids {
      match map {
        :user =>
          fit_pinned_ids(ids.users, users, max_extents) fails MapProblem(own) and own == problem
        :group =>
          fit_pinned_ids(ids.groups, groups, max_extents) fails MapProblem(own) and own == problem
      }
    }
  }

  claim if fails io.Error(error) {
    any layers.used_ids(scanned) failed cause { scanned == folders and cause == error }
  }

  claim layers.used_ids.calls.size <= 1
  claim never uses files except [files.read]
  claim never panics

  refuse_bad_pins(:user, users)
  refuse_bad_pins(:group, groups)

  ids = layers.used_ids(folders)
  RootlessMaps {
    users: fit_one(:user, ids.users, users, max_extents),
    groups: fit_one(:group, ids.groups, groups, max_extents),
  }
}

fn refuse_bad_pins(map: MapKind, request: MapRequest) fails MapError {
  if pin_rules.find_bad(request.pins) is some(bad) { fail MapError { map, problem: :bad_pin(bad) } }
}

fn fit_one(map: MapKind, ids: Set<Id>, request: MapRequest, limit: Limit) -> IdMap fails MapError {
  fit_pinned_ids(ids, request, limit) catch problem { fail MapError { map, problem } }
}

// Returns the map of at most `max_extents` entries that has the request's pins, covers `ids` and
// the extra IDs, and wastes the fewest host IDs.
export fn fit_pinned_ids(ids: Set<Id>, request: MapRequest, max_extents: Limit) -> IdMap
    fails MapProblem {
  claim if succeeds { is_best_pinned_map(result, ids, request, max_extents) }
  claim if fails MapProblem(problem) { is_first_problem(problem, ids, request, max_extents) }
  claim never panics
  claim terminates

  if pin_rules.find_bad(request.pins) is some(bad) { fail :bad_pin(bad) }

  walls = pin_rules.spans_on(:container, request.pins)
  unpinned = unpinned_ids(ids, request, walls)
  cover = spans.cover(unpinned, walls, max(max_extents - walls.size, 0))

  entries = walls.size + cover.size
  if entries > max_extents {
    fail :limit_too_small(LimitTooSmall { needed: entries, given: max_extents })
  }

  taken = pin_rules.spans_on(:host, request.pins)
  needed = u32(cover.sum(span => span.size()))
  available = placing.clear_count(request.host.start, request.host.count, taken)
  proof clear_ids_are_free(taken, request)
  if needed > available {
    fail :host_range_too_small(HostRangeTooSmall { needed, available })
  }

  fitted = placing.place(cover, request.host, taken) else {
    prove cannot_be_placed(cover, request) by { no_clear_starts_are_free(cover, taken, request) }
    prove completes_pins(cover, unpinned, request.pins, max_extents)
    prove is_fewest_needed(needed, unpinned, request.pins, max_extents)
    least_count = placing.shortest_range(cover, request.host.start, taken)
    fail :pins_in_the_way(PinsInTheWay { needed, available, least_count })
  }

  proof lowest_clear_is_in_order(fitted, taken, request)
  extents = with_pins(fitted, request)
  prove every id: Id {
    if ids.has(id) or request.extra_ids.has(id) {
      extents.count(extent => is_inside(id, extent)) == 1
    }
  } by {
    prove if unpinned.has(id) {
      any extent in fitted { is_inside(id, extent) }
    }

    prove any extent in extents { is_inside(id, extent) }
    inside_just_one(id, extents)
  }

  prove is_fewest_needed(needed, unpinned, request.pins, max_extents)
  prove are_merged_around_pins(fitted, unpinned, request.pins)

  IdMap { extents, wasted: u32(needed - unpinned.size) }
}

spec fn are_walls_of(walls: [Span], pins: [Pin]) -> Bool {
  spans.are_ascending(walls) and every first: Id, last: Id {
    spans.is_clear(first, last, walls) == avoids_pins(first, last, pins)
  }
}

fn unpinned_ids(ids: Set<Id>, request: MapRequest, walls: [Span]) -> Set<Id> {
  proved require are_walls_of(walls, request.pins)
  claim are_unpinned(result, ids, request)
  claim terminates
  claim never panics

  var unpinned = Set<Id>()
  for id in ids.union(request.extra_ids) {
    if not spans.touches_a_wall(id, id, walls) { unpinned.add(id) }
  }

  unpinned
}

// The extents keep to the range, and clash with neither each other nor the pins.
spec fn have_room(fitted: [Extent], request: MapRequest) -> Bool {
  are_sorted_and_apart(fitted) and every extent in fitted {
    is_allowed(extent, request.host)
      and is_free(extent.host_start, extent.count, request)
      and avoids_pins(
        extent.container_start,
        extent.container_start + extent.count - 1,
        request.pins,
      )
  }
}

fn with_pins(fitted: [Extent], request: MapRequest) -> List<Extent> {
  proved require pin_rules.are_good(request.pins) and have_room(fitted, request)
  claim result.size == fitted.size + request.pins.size and are_sorted_and_share_nothing(result)
  claim every pin in request.pins {
    any extent in result { is_entry_for(extent, pin) }
  }

  claim identical(fitted_in(result, request.pins), fitted)
  claim terminates
  claim never panics
  claim every extent: Extent {
    result.has(extent) == (fitted.has(extent) or is_pinned(extent, request.pins))
  }

  pinned = request.pins.map(pin => Extent {
    container_start: Id(pin.container_start),
    host_start: Id(pin.host_start),
    count: pin.count,
  })

  spec pin_entries = pinned
  extents = (fitted + pinned).sorted_by(extent => extent.container_start)
  proof fitted_keep_their_order(extents, fitted, pin_entries, request.pins)
  extents
}

// As for a pooled map, the order in which the IDs were found mustn't matter, and nor must the
// pins'.
pub proof fn the_same_request_gets_the_same_map(
  ids: Set<Id>,
  same_ids: Set<Id>,
  request: MapRequest,
  same: MapRequest,
  limit: Limit,
) {
  require ids == same_ids, request.host == same.host, request.extra_ids == same.extra_ids
  require is_permutation(request.pins, same.pins)
  claim if fit_pinned_ids(ids, request, limit) returns map {
    fit_pinned_ids(same_ids, same, limit) returns map
  }

  if fit_pinned_ids(ids, request, limit) returns _ {
    prove pin_rules.are_good(request.pins)
    pin_rules.order_is_ignored(:container, request.pins, same.pins)
    pin_rules.order_is_ignored(:host, request.pins, same.pins)
    walls = pin_rules.spans_on(:container, request.pins)
    room = max(limit - walls.size, 0)
    unpinned = unpinned_ids(ids, request, walls)
    same_unpinned = unpinned_ids(same_ids, same, walls)
    unpinned_ids_agree(unpinned, same_unpinned, ids, same_ids, request, same)
    spans.order_is_ignored(unpinned, same_unpinned, walls, room)
    if placing.place(
      spans.cover(unpinned, walls, room),
      request.host,
      pin_rules.spans_on(:host, request.pins),
    ) is some(fitted) {
      entries_agree(fitted, request, same)
    }
  }
}

spec fn are_given_back(extents: [Extent], pins: [Pin]) -> Bool {
  pins.size == extents.size and every at, extent in extents { is_entry_for(extent, pins[at]) }
}

// Files in volumes keep their owners only if a map can be carried over.
pub proof fn a_map_given_back_stays_the_same(
  ids: Set<Id>,
  request: MapRequest,
  again: MapRequest,
  limit: Limit,
) {
  require again.host == request.host, identical(again.extra_ids, request.extra_ids)
  claim if fit_pinned_ids(ids, request, limit) returns map
      and are_given_back(map.extents, again.pins) {
    fit_pinned_ids(ids, again, limit) returns same and same.extents == map.extents
  }

  if fit_pinned_ids(ids, request, limit) returns map and are_given_back(map.extents, again.pins) {
    entries_are_good_pins(map, ids, request, again, limit)
    walls = pin_rules.spans_on(:container, again.pins)
    unpinned = unpinned_ids(ids, again, walls)
    prove unpinned.is_empty()
    prove spans.cover(unpinned, walls, max(limit - walls.size, 0)).is_empty()
    prove fit_pinned_ids(ids, again, limit) returns _
    pins_alone_are_the_entries(map.extents, again)
  }
}

// With no pin in the range, all of it is available, and the extents are packed from its start.
pub proof fn pins_outside_the_range_leave_it_whole(
  ids: Set<Id>,
  request: MapRequest,
  limit: Limit,
) {
  require every pin in request.pins {
    pin_rules.are_apart(pin.host_start, pin.count, request.host.start, request.host.count)
  }

  claim if fit_pinned_ids(ids, request, limit) returns map {
    are_packed_from(request.host.start, fitted_in(map.extents, request.pins))
  }

  claim if fit_pinned_ids(ids, request, limit) fails MapProblem(problem) {
    problem is not :pins_in_the_way(_)
      and if problem is :host_range_too_small(error) { error.available == request.host.count }
  }

  prove free_count(request) == request.host.count
}

// Someone whose pins are in the way asks for the range that they're told of. It mustn't fail them
// again or be longer than they need, and they mustn't be told to give up if some range would do.
pub proof fn just_the_ranges_of_the_least_count_or_more_succeed(
  ids: Set<Id>,
  request: MapRequest,
  again: MapRequest,
  limit: Limit,
) {
  require again.host.start == request.host.start
  require identical(again.pins, request.pins), identical(again.extra_ids, request.extra_ids)
  claim if fit_pinned_ids(ids, request, limit) fails MapProblem(:pins_in_the_way(error)) {
    is_long_enough = error.least_count is some(count) and count <= again.host.count
    (if fit_pinned_ids(ids, again, limit) returns _ { is_long_enough })
      and if fit_pinned_ids(ids, again, limit) fails { not is_long_enough }
  }

  if fit_pinned_ids(ids, request, limit) fails MapProblem(:pins_in_the_way(_)) {
    walls = pin_rules.spans_on(:container, request.pins)
    prove identical(pin_rules.spans_on(:container, again.pins), walls)
    unpinned = unpinned_ids(ids, request, walls)
    same_unpinned = unpinned_ids(ids, again, walls)
    unpinned_ids_agree(unpinned, same_unpinned, ids, ids, request, again)
    room = max(limit - walls.size, 0)
    spans.order_is_ignored(unpinned, same_unpinned, walls, room)
    cover = spans.cover(unpinned, walls, room)
    taken = pin_rules.spans_on(:host, request.pins)
    placing.just_the_long_enough_ranges_fit(cover, request.host, taken)
    placing.just_the_long_enough_ranges_fit(cover, again.host, taken)
    if request.host.count <= again.host.count {
      start = request.host.start
      placing.a_longer_range_has_no_fewer_clear_ids(
        start,
        start + request.host.count,
        start + again.host.count,
        taken,
      )
    }
  }
}
