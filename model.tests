// Compares `fit_pinned_ids` with a slow model, which shares none of its steps.

import ./extentmap {
  Extent, HostRange, HostRangeTooSmall, IdMap, LimitTooSmall, MapRequest, fit_pinned_ids,
}
import ./helpers {
  FewPins, SmallId, SmallLimit, described, ids_from, in_the_way, pinned_map, request_of,
}
import ./pins { Pin }
import ./spans { Id, Limit }

// A first and a last container ID.
type Run = (Id, Id)

// Follows README.md's rules, one ID at a time. It answers as `pinned_map` does, but returns none
// for bad pins.
fn plain_map(ids: [Id], request: MapRequest, limit: Limit) -> Text? {
  pinned = request.pins.flat_map(pin => ids_from(pin.container_start, pin.count))
  taken = request.pins.flat_map(pin => ids_from(pin.host_start, pin.count))
  if request.pins.any(pin => pin.count == 0) or has_repeat(pinned) or has_repeat(taken) {
    return none
  }

  in_use =
    ids_from(0, 24).filter(id => (ids.has(id) or request.extra_ids.has(id)) and not pinned.has(id))
  runs = merge_closest(runs_of(in_use), pinned, limit - request.pins.size)
  entries = runs.size + request.pins.size
  if entries > limit { return "{LimitTooSmall { needed: entries, given: limit }}" }

  HostRange { start, count } = request.host
  needed = u32(runs.sum(run => Int(run.1 - run.0 + 1)))
  available = u32(ids_from(start, count).count(id => not taken.has(id)))
  if needed > available { return "{HostRangeTooSmall { needed, available }}" }

  fitted = plain_extents(runs, start, count, taken) else {
    var longer = count + 1
    while plain_extents(runs, start, longer, taken) is none { longer += 1 }
    return in_the_way(needed, available, longer)
  }

  extents = in_container_order(fitted, request.pins)
  described(IdMap { extents, wasted: u32(needed - in_use.size) })
}

fn has_repeat(ids: [Id]) -> Bool { Set.of(ids).size < ids.size }

fn runs_of(ascending: [Id]) -> List<Run> {
  var runs = List<Run>()
  for id in ascending {
    if runs.last() is some((first, last)) and last + 1 == id {
      runs[runs.size - 1] = (first, id)
    } else {
      runs.push((id, id))
    }
  }

  runs
}

// Merges the closest neighbors that have no pin between them, and of equally close ones the
// highest, until the runs are few enough or no more can be merged.
fn merge_closest(take runs: List<Run>, pinned: [Id], max_runs: Int) -> List<Run> {
  while runs.size > max_runs {
    var closest: Int? = none, narrowest = u32.max_value()
    for at in 1..runs.size {
      gap = runs[at].0 - runs[at - 1].1
      if gap <= narrowest and not pinned.any(id => runs[at - 1].1 < id < runs[at].0) {
        closest = at
        narrowest = gap
      }
    }

    upper = closest else break
    runs[upper - 1].1 = runs[upper].1
    _ = runs.remove(upper)
  }

  runs
}

// Gives each run the lowest free host IDs above the run before it, if the range is long enough.
fn plain_extents(runs: [Run], start: Id, length: u32, taken: [Id]) -> List<Extent>? {
  var free = ids_from(start, length).filter(id => not taken.has(id)), extents = List<Extent>()
  for (first, last) in runs {
    count = last - first + 1
    host_start = try free.first_where(from => ids_from(from, count).all(each => free.has(each)))
    extents.push(Extent { container_start: first, host_start, count })
    free = free.filter(each => each >= host_start + count)
  }

  extents
}

fn in_container_order(fitted: [Extent], pins: [Pin]) -> List<Extent> {
  var extents = List<Extent>()
  for id in ids_from(0, 24) {
    if pins.first_where(pin => pin.container_start == id) is some(pin) {
      extents.push(Extent { container_start: id, host_start: Id(pin.host_start), count: pin.count })
    }

    extents.extend(fitted.filter(extent => extent.container_start == id))
  }

  extents
}

test "a pinned map, or its failure, is what merging one pair at a time gives" (
  found: List<SmallId>,
  extra: List<SmallId>,
  drawn_pins: FewPins,
  start: SmallId,
  count: SmallId,
  limit: SmallLimit,
) {
  ids = found.map(id => Id(id))

  // Most lists of drawn pins are bad, so each is tried with one more pin at a time, and a bad pin
  // is taken out again.
  var request = request_of(Id(start + each<u32>(0, 12)), count, [], extra.map(id => Id(id)))
  expect plain_map(ids, request, limit) == pinned_map(ids, request, limit)
  for pin in drawn_pins {
    request.pins.push(Pin {
      container_start: pin.container_start,
      host_start: pin.host_start,
      count: pin.count,
    })

    if plain_map(ids, request, limit) is some(answer) {
      expect pinned_map(ids, request, limit) == answer
    } else {
      expect fit_pinned_ids(Set.of(ids), request, limit) fails :bad_pin(_)
      _ = request.pins.pop()
    }
  }
}
