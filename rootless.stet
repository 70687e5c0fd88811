// Fits the maps of a rootless container, around the entries that the caller has pinned.

part of extentmap

// What the caller gives for one map.
pub data MapRequest {
  // Where the fitted extents get their host IDs. The pins have to lie outside it.
  host: HostRange,
  // These count as in use, whether or not a file has them.
  extra_ids: Set<Id>,
  // In any order.
  pins: List<Pin>,
}

// Every map with these pins has at least `needed` entries.
pub data LimitTooSmall { needed: Size, given: Limit }

LimitTooSmall is Shown {
  fn text(self) -> Text {
    "the limit is too low: {@needed} entries needed, {@given} allowed"
  }
}

// Why a map can't be made. If several apply, it's the first of them.
pub type MapProblem =
  | bad_pin(BadPin)
  | limit_too_small(LimitTooSmall)
  | host_range_too_small(HostRangeTooSmall)

MapProblem is Shown {
  fn text(self) -> Text {
    match self {
      :bad_pin(problem) => "{problem}"
      :limit_too_small(problem) => "{problem}"
      :host_range_too_small(problem) => "{problem}"
    }
  }
}

pub type MapKind = user | group

// Says which of the two maps can't be made, and why.
pub data MapError { map: MapKind, problem: MapProblem }

MapError is Shown {
  fn text(self) -> Text { "{@map.name} map: {@problem}" }
}

// What to write to a container's uid_map and gid_map.
pub data RootlessMaps { users: IdMap, groups: IdMap }

// Scans the layer folders once, and fits a map over their owners and another over their groups,
// each as `fit_pinned_ids` does. It reports a bad pin first, then a layer that can't be examined,
// then a problem with the user map, and last one with the group map.
export fn fit_rootless(
  folders: [Text],
  users: MapRequest,
  groups: MapRequest,
  max_extents: Limit,
) waits -> RootlessMaps fails io.Error | MapError {
  refuse_bad_pins(:user, users)
  refuse_bad_pins(:group, groups)

  ids = layers.used_ids(folders)
  RootlessMaps {
    users: fit_one(:user, ids.users, users, max_extents),
    groups: fit_one(:group, ids.groups, groups, max_extents),
  }
}

fn refuse_bad_pins(map: MapKind, request: MapRequest) fails MapError {
  if pin_rules.find_bad(request.pins, request.host) is some(bad) {
    fail MapError { map, problem: :bad_pin(bad) }
  }
}

fn fit_one(map: MapKind, ids: Set<Id>, request: MapRequest, limit: Limit) -> IdMap fails MapError {
  fit_pinned_ids(ids, request, limit) catch problem { fail MapError { map, problem } }
}

// Returns the map of at most `max_extents` entries that has the request's pins, covers `ids` and
// the extra IDs, and wastes the fewest host IDs.
export fn fit_pinned_ids(ids: Set<Id>, request: MapRequest, max_extents: Limit) -> IdMap
    fails MapProblem {
  if pin_rules.find_bad(request.pins, request.host) is some(bad) { fail :bad_pin(bad) }

  walls = walls_of(request.pins)
  unpinned = unpinned_ids(ids.union(request.extra_ids), walls)
  cover = spans.cover(unpinned, walls, max(max_extents - walls.size, 0))

  entries = walls.size + cover.size
  if entries > max_extents {
    fail :limit_too_small(LimitTooSmall { needed: entries, given: max_extents })
  }

  needed = cover.sum(span => span.size())
  if needed > request.host.count {
    fail :host_range_too_small(HostRangeTooSmall {
      needed: u32(needed),
      available: request.host.count,
    })
  }

  IdMap {
    extents: with_pins(place(cover, request.host.start), request.pins),
    wasted: u32(needed - unpinned.size),
  }
}

// Returns the pins' container IDs, in ascending order.
fn walls_of(pins: [Pin]) -> List<Span> {
  pins.sorted_by(pin => pin.container_start).map(pin => Span {
    first: Id(pin.container_start),
    last: Id(pin.container_start + pin.count - 1),
  })
}

fn unpinned_ids(take ids: Set<Id>, walls: [Span]) -> Set<Id> {
  ids.retain(id => not spans.touches_a_wall(id, id, walls))
  ids
}

fn with_pins(fitted: [Extent], pins: [Pin]) -> List<Extent> {
  pinned = pins.map(pin => Extent {
    container_start: Id(pin.container_start),
    host_start: Id(pin.host_start),
    count: pin.count,
  })

  (fitted + pinned).sorted_by(extent => extent.container_start)
}
