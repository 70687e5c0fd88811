// What still holds of the fitted extents once they're sorted in among the pins.

part of extentmap

proof fn fitted_keep_their_order(
  extents: [Extent],
  fitted: [Extent],
  pinned: [Extent],
  pins: [Pin],
) {
  require is_permutation(extents, fitted + pinned), are_sorted_and_share_nothing(extents)
  require are_sorted_and_apart(fitted),
    every extent in fitted { extent.count > 0 and not is_pinned(extent, pins) }
  require every extent in pinned { is_pinned(extent, pins) }
  claim identical(fitted_in(extents, pins), fitted)

  filter_all(fitted, extent => not is_pinned(extent, pins))
  filter_none(pinned, extent => not is_pinned(extent, pins))
  filter_join(fitted, pinned, extent => not is_pinned(extent, pins))
  permutation_filter(extents, fitted + pinned, extent => not is_pinned(extent, pins))
  prove is_permutation(fitted_in(extents, pins), fitted)
  permutation_sorted(
    fitted_in(extents, pins),
    fitted,
    (a, b) => a.container_start < b.container_start,
  )
}

proof fn inside_just_one(id: Int, extents: [Extent]) {
  require are_sorted_and_share_nothing(extents)
  claim extents.count(extent => is_inside(id, extent))
    == Int(any extent in extents { is_inside(id, extent) })

  if extents.size > 0 { inside_just_one(id, extents[..extents.size - 1]) }
}
