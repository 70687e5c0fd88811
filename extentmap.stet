// Fits a short ID map over the owners and groups that a container image's layers use.

must be proved
must only panic explicitly

part rootless, proofs/carrying, proofs/entries, proofs/lengths, proofs/pin_order, proofs/placing

import io
import ./layers
import ./pins as pin_rules { BadPin, Pin }
import ./spans { Span }

// No export can go round the scan, and what's proved of it, to reach a file.
claim never uses files except [layers.used_ids]

pub type Id = spans.Id
pub type Limit = spans.Limit

// The `count` host IDs from `start` on, as a line of /etc/subuid gives them.
pub data HostRange { start: Id, count: u32 }
  where Int(start) + Int(count) <= 0xffff_ffff, "the host range goes past ID 4294967294"

// One line of a uid_map or a gid_map, with the fields in the kernel's order.
pub data Extent { container_start: Id, host_start: Id, count: u32 }

pub data IdMap {
  // In the order of their container IDs. Apart from any pins, that's their order on the host too.
  extents: List<Extent>,
  // How many of the mapped IDs aren't in use. A pin's IDs don't count.
  wasted: u32,
}

// Even the smallest map within the limit takes `needed` host IDs.
pub data HostRangeTooSmall { needed: u32, available: u32 }

HostRangeTooSmall is Shown {
  fn text(self) -> Text { "too few host IDs: {@needed} needed, {@available} available" }
}

spec fn is_inside(id: Int, extent: Extent) -> Bool {
  extent.container_start <= id < extent.container_start + extent.count
}

spec fn mapped_count(extents: [Extent]) -> Int { extents.sum(extent => extent.count) }

spec fn are_sorted_and_apart(extents: [Extent]) -> Bool {
  every later in 0..extents.size {
    every earlier in 0..later {
      extents[earlier].container_start + extents[earlier].count <= extents[later].container_start
        and extents[earlier].host_start + extents[earlier].count <= extents[later].host_start
    }
  }
}

// Each extent's host IDs come straight after those of the extents before it.
spec fn are_packed_from(start: Int, extents: [Extent]) -> Bool {
  every at, extent in extents { extent.host_start == start + mapped_count(extents[..at]) }
}

// Where the last of the extents ends on the host, or where the range starts if there are none.
spec fn host_end(extents: [Extent], host: HostRange) -> Int {
  if extents.last() is some(last) { last.host_start + last.count } else { host.start }
}

// The kernel refuses an extent that's empty, or that reaches the reserved ID.
spec fn is_allowed(extent: Extent, host: HostRange) -> Bool {
  extent.count > 0
    and extent.container_start + extent.count <= 0xffff_ffff
    and host.start <= extent.host_start
    and extent.host_start + extent.count <= host.start + host.count
}

// Some map within the limit covers the IDs with `count` host IDs, and none does with fewer.
spec fn is_fewest_needed(count: Int, ids: Set<Id>, limit: Int) -> Bool {
  (any map: List<Span> {
    spans.is_cover(map, ids, limit) and spans.total_size(map) == count
  })
    and every map: List<Span> {
      if spans.is_cover(map, ids, limit) { count <= spans.total_size(map) }
    }
}

spec fn share_an_extent(low: Id, high: Id, extents: [Extent]) -> Bool {
  any extent in extents { is_inside(low, extent) and is_inside(high, extent) }
}

// This settles which of several equally small maps it is. Consecutive IDs are never parted, and a
// gap that's left open is wider than each merged one, or as wide and lower.
spec fn are_merged_in_order(extents: [Extent], ids: Set<Id>) -> Bool {
  every low: Id, high: Id {
    if spans.are_neighbors(low, high, ids) and not share_an_extent(low, high, extents) {
      high - low > 1 and every from: Id, to: Id {
        if spans.are_neighbors(from, to, ids) and share_an_extent(from, to, extents) {
          high - low > to - from or (high - low == to - from and low < from)
        }
      }
    }
  }
}

spec fn is_best_map(map: IdMap, ids: Set<Id>, host: HostRange, limit: Int) -> Bool {
  (every id in ids { map.extents.count(extent => is_inside(id, extent)) == 1 })
    and are_sorted_and_apart(map.extents)
    and are_packed_from(host.start, map.extents)
    and map.extents.size <= limit
    and (every extent in map.extents { is_allowed(extent, host) })
    and is_fewest_needed(mapped_count(map.extents), ids, limit)
    and are_merged_in_order(map.extents, ids)
    and map.wasted == mapped_count(map.extents) - ids.size
}

// Scans the layer folders, and fits one map over all their owners and groups, as `fit_ids` does.
// Fails if any part of a layer can't be examined.
export fn fit_layers(folders: [Text], host: HostRange, max_extents: Limit) waits -> IdMap
    fails io.Error | HostRangeTooSmall {
  claim if succeeds {
    any layers.used_ids(scanned) returned ids {
      scanned == folders and is_best_map(result, ids.pooled(), host, max_extents)
    }
  }

  claim if fails HostRangeTooSmall { needed, available } {
    any layers.used_ids(scanned) returned ids {
      scanned == folders
        and is_fewest_needed(needed, ids.pooled(), max_extents)
        and needed > host.count
        and available == host.count
    }
  }

  // An I/O error is the scan's own, and a scan that fails is never passed over or tried again.
  claim if fails io.Error(error) {
    any layers.used_ids(scanned) failed cause { scanned == folders and cause == error }
  }

  claim layers.used_ids.calls.size == 1
  claim never uses files except [files.read]
  claim never panics

  fit_ids(layers.used_ids(folders).pooled(), host, max_extents)
}

// Returns the map of at most `max_extents` extents that covers `ids` and wastes the fewest host
// IDs.
export fn fit_ids(ids: Set<Id>, host: HostRange, max_extents: Limit) -> IdMap
    fails HostRangeTooSmall {
  claim if succeeds { is_best_map(result, ids, host, max_extents) }
  claim if fails HostRangeTooSmall { needed, available } {
    is_fewest_needed(needed, ids, max_extents) and needed > host.count and available == host.count
  }

  claim never panics
  claim terminates

  cover = spans.cover(ids, [], max_extents)
  needed = cover.sum(span => span.size())
  extents = place(cover, host, [])
    else fail HostRangeTooSmall { needed: u32(needed), available: host.count }

  IdMap { extents, wasted: u32(needed - ids.size) }
}

spec fn are_lowest_clear(extents: [Extent], host: HostRange, taken: [Span]) -> Bool {
  every at, extent in extents {
    from = host_end(extents[..at], host)
    from <= extent.host_start
      and spans.is_clear(extent.host_start, extent.host_start + extent.count - 1, taken)
      and every start in from..extent.host_start {
        not spans.is_clear(start, start + extent.count - 1, taken)
      }
  }
}

// From these starts, the spans would lie whole and in order in the range, on no taken ID.
spec fn are_clear_starts(starts: [Int], cover: [Span], host: HostRange, taken: [Span]) -> Bool {
  starts.size == cover.size and every at, span in cover {
    end = starts[at] + span.size()
    host.start <= starts[at]
      and end <= host.start + host.count
      and spans.is_clear(starts[at], end - 1, taken)
      and (at + 1 == cover.size or end <= starts[at + 1])
  }
}

// Gives each span in turn the lowest block of host IDs that's above the last one's, and has none of
// the `taken` ones. Returns none if the range runs out.
fn place(cover: [Span], host: HostRange, taken: [Span]) -> List<Extent>? {
  proved require spans.are_ascending(cover) and spans.are_ascending(taken)
  claim if result is some(extents) {
    extents.size == cover.size
      and mapped_count(extents) == spans.total_size(cover)
      and are_sorted_and_apart(extents)
      and every at, extent in extents {
        extent.container_start == cover[at].first
          and extent.count == cover[at].size()
          and is_allowed(extent, host)
      }
  }

  claim if result is some(extents) { are_lowest_clear(extents, host, taken) }
  claim if result is none {
    every starts: List<Int> { not are_clear_starts(starts, cover, host, taken) }
  }

  claim if result is none {
    every start in host.start..=host.start + host.count - spans.total_size(cover) {
      not spans.is_clear(start, start + spans.total_size(cover) - 1, taken)
    }
  }

  claim if taken.is_empty() {
    (result is none) == (spans.total_size(cover) > host.count)
      and if result is some(extents) { are_packed_from(host.start, extents) }
  }

  var extents = List<Extent>(), next = Int(host.start)
  for at, span in cover {
    invariant extents.size == at and are_sorted_and_apart(extents)
    invariant mapped_count(extents) == spans.total_size(cover[..at])
    invariant next == host_end(extents, host) and are_lowest_clear(extents, host, taken)

    // No other way to place the spans is ever ahead of this one.
    invariant every starts: List<Int> {
      if are_clear_starts(starts, cover, host, taken) and at < cover.size { next <= starts[at] }
    }

    invariant every block: Int {
      if host.start <= block and spans.is_clear(block, block + spans.total_size(cover) - 1, taken) {
        next <= block + spans.total_size(cover[..at])
      }
    }

    start = spans.first_room(next, span.size(), taken)
    next = start + span.size()
    if next > Int(host.start) + host.count { return none }

    extents.push(Extent {
      container_start: span.first,
      host_start: Id(start),
      count: u32(span.size()),
    })
  }

  extents
}

// Files on the host keep their owners only if the map does. So it mustn't depend on the order of
// the layers, or on the order in which a disk lists its files.
pub proof fn the_same_ids_get_the_same_map(a: Set<Id>, b: Set<Id>, host: HostRange, limit: Limit) {
  require a == b
  claim if fit_ids(a, host, limit) returns map { fit_ids(b, host, limit) returns map }

  spans.order_is_ignored(a, b, [], limit)
}
