// Why a map's entries can be given back as its pins.

part of extentmap

proof fn entries_are_good_pins(
  map: IdMap,
  ids: Set<Id>,
  request: MapRequest,
  again: MapRequest,
  limit: Int,
) {
  require is_best_pinned_map(map, ids, request, limit), are_given_back(map.extents, again.pins)
  claim pin_rules.are_good(again.pins) and again.pins.size <= limit
  claim every id: Id {
    if ids.has(id) or request.extra_ids.has(id) { not avoids_pins(id, id, again.pins) }
  }

  prove every extent in map.extents {
    is_pinned(extent, request.pins) or is_allowed(extent, request.host)
  }
}

proof fn pinned_ids_need_no_spans(cover: Cover, ids: Set<Id>, again: MapRequest, limit: Int) {
  require again.pins.size <= limit,
    every id: Id {
      if ids.has(id) or again.extra_ids.has(id) { not avoids_pins(id, id, again.pins) }
    }

  require any unpinned: Set<Id> {
    are_unpinned(unpinned, ids, again) and is_best_cover(cover, unpinned, again.pins, limit)
  }

  claim cover.spans.is_empty()

  prove every unpinned: Set<Id> {
    if are_unpinned(unpinned, ids, again) and is_best_cover(cover, unpinned, again.pins, limit) {
      cover.spans.is_empty()
    }
  } by {
    prove completes_pins([], unpinned, again.pins, again.pins.size)
    prove completes_pins([], unpinned, again.pins, limit)
    prove again.pins.size + cover.spans.size <= limit
    prove spans.total_size(cover.spans) <= 0
  }
}

proof fn pins_alone_are_the_entries(extents: [Extent], again: MapRequest) {
  require pin_rules.are_good(again.pins), are_given_back(extents, again.pins)
  require are_sorted_and_share_nothing(extents)
  claim with_pins([], again) == extents

  same_members_sorted(
    with_pins([], again),
    extents,
    (a, b) => a.container_start + a.count <= b.container_start,
  )
}
