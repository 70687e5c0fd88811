// Compares `fit_pinned_ids` with a slow model, which shares none of its steps.

import ./extentmap {
  Extent, HostRange, HostRangeTooSmall, IdMap, LimitTooSmall, MapRequest, fit_pinned_ids,
}
import ./helpers {
  FewPins, SmallId, SmallLimit, described, ids_from, in_the_way, pinned_map, request_of,
}
import ./pins { Pin }
import ./spans { Id, Limit }

// Follows the ticket's words, one ID at a time: start from the runs, and merge the closest
// neighbors that have no pin between them. It returns none for bad pins.
fn plain_map(ids: [Id], request: MapRequest, limit: Limit) -> Text? {
  var pinned = List<Id>(), taken = List<Id>()
  for pin in request.pins {
    if pin.count == 0 { return none }
    pinned.extend(ids_from(pin.container_start, pin.count))
    taken.extend(ids_from(pin.host_start, pin.count))
  }

  if Set.of(pinned).size < pinned.size or Set.of(taken).size < taken.size { return none }

  var runs = List<(Id, Id)>(), in_use = 0
  for id in ids_from(0, 24) {
    if pinned.has(id) or not (ids.has(id) or request.extra_ids.has(id)) { continue }
    in_use += 1
    if runs.last() is some((first, last)) and last + 1 == id {
      runs[runs.size - 1] = (first, id)
    } else {
      runs.push((id, id))
    }
  }

  while runs.size + request.pins.size > limit {
    var closest: Int? = none, narrowest = u32.max_value()
    for at in 1..runs.size {
      gap = runs[at].0 - runs[at - 1].1
      if gap <= narrowest and not pinned.any(id => runs[at - 1].1 < id < runs[at].0) {
        closest = at
        narrowest = gap
      }
    }

    upper =
      closest else return "{LimitTooSmall { needed: runs.size + request.pins.size, given: limit }}"

    runs[upper - 1].1 = runs[upper].1
    _ = runs.remove(upper)
  }

  HostRange { start, count } = request.host
  needed = u32(runs.sum(run => Int(run.1 - run.0 + 1)))
  available = u32(ids_from(start, count).count(id => not taken.has(id)))
  if needed > available { return "{HostRangeTooSmall { needed, available }}" }

  fitted = plain_extents(runs, start, count, taken) else {
    var longer = count + 1
    while plain_extents(runs, start, longer, taken) is none { longer += 1 }
    return in_the_way(needed, available, longer)
  }

  var extents = List<Extent>()
  for id in ids_from(0, 24) {
    if request.pins.first_where(pin => pin.container_start == id) is some(pin) {
      extents.push(Extent { container_start: id, host_start: Id(pin.host_start), count: pin.count })
    }

    extents.extend(fitted.filter(extent => extent.container_start == id))
  }

  described(IdMap { extents, wasted: u32(needed - in_use) })
}

fn plain_extents(runs: [(Id, Id)], start: Id, length: u32, taken: [Id]) -> List<Extent>? {
  var free = ids_from(start, length).filter(id => not taken.has(id)), extents = List<Extent>()
  for (first, last) in runs {
    count = last - first + 1
    host_start = try free.first_where(from => ids_from(from, count).all(each => free.has(each)))
    extents.push(Extent { container_start: first, host_start, count })
    free = free.filter(each => each >= host_start + count)
  }

  extents
}

test "a pinned map, or its failure, is what merging one pair at a time gives" (
  found: List<SmallId>,
  extra: List<SmallId>,
  drawn_pins: FewPins,
  start: SmallId,
  count: SmallId,
  limit: SmallLimit,
) {
  ids = found.map(id => Id(id))

  // Most lists of drawn pins are bad, so each is tried with one more pin at a time, and a bad pin
  // is taken out again.
  var request = request_of(Id(start + each<u32>(0, 12)), count, [], extra.map(id => Id(id)))
  expect plain_map(ids, request, limit) == pinned_map(ids, request, limit)
  for pin in drawn_pins {
    request.pins.push(Pin {
      container_start: pin.container_start,
      host_start: pin.host_start,
      count: pin.count,
    })

    if plain_map(ids, request, limit) is some(answer) {
      expect pinned_map(ids, request, limit) == answer
    } else {
      expect fit_pinned_ids(Set.of(ids), request, limit) fails :bad_pin(_)
      _ = request.pins.pop()
    }
  }
}
