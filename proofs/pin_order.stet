// Why no step of a fit depends on the order of the pins.

part of extentmap

proof fn covers_agree(
  ids: Set<Id>,
  same_ids: Set<Id>,
  request: MapRequest,
  same: MapRequest,
  limit: Limit,
) {
  require ids == same_ids, request.extra_ids == same.extra_ids
  require pin_rules.are_good(request.pins), is_permutation(request.pins, same.pins)
  claim pin_rules.are_good(same.pins)
  claim cover_unpinned_ids(ids, request, limit) == cover_unpinned_ids(same_ids, same, limit)

  pin_rules.order_is_ignored(:container, request.pins, same.pins)
  walls = pin_rules.spans_on(:container, request.pins)
  unpinned = unpinned_ids(ids, request, walls)
  same_unpinned = unpinned_ids(same_ids, same, walls)
  unpinned_ids_agree(unpinned, same_unpinned, ids, same_ids, request, same)
  spans.order_is_ignored(unpinned, same_unpinned, walls, max(limit - walls.size, 0))
}

proof fn unpinned_ids_agree(
  a: Set<Id>,
  b: Set<Id>,
  ids: Set<Id>,
  same_ids: Set<Id>,
  request: MapRequest,
  same: MapRequest,
) {
  require ids == same_ids,
    request.extra_ids == same.extra_ids,
    is_permutation(request.pins, same.pins)
  require are_unpinned(a, ids, request), are_unpinned(b, same_ids, same)
  claim a == b

  prove every id: Id { ids.has(id) == same_ids.has(id) }
}

proof fn entries_agree(fitted: [Extent], request: MapRequest, same: MapRequest) {
  require pin_rules.are_good(request.pins), pin_rules.are_good(same.pins)
  require request.host == same.host, is_permutation(request.pins, same.pins)
  require have_room(fitted, request)
  claim identical(with_pins(fitted, request), with_pins(fitted, same))

  same_members_sorted(
    with_pins(fitted, request),
    with_pins(fitted, same),
    (a, b) => a.container_start + a.count <= b.container_start,
  )
}
