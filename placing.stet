// Places spans of container IDs on the host, which makes them extents.
//
// The host IDs that pins have are `taken`, and the others are clear. A pooled map has none taken.

part proofs/clear, proofs/lengths

import ./spans { Id, Span }

// The `count` host IDs from `start` on, as a line of /etc/subuid gives them.
pub data HostRange { start: Id, count: u32 }
  where Int(start) + Int(count) <= 0xffff_ffff, "the host range goes past ID 4294967294"

// One line of a uid_map or a gid_map, with the fields in the kernel's order.
pub data Extent { container_start: Id, host_start: Id, count: u32 }

// Gives each span in turn the lowest block of host IDs that's above the last one's, and has none of
// the `taken` ones. Returns none if the range runs out.
pub fn place(cover: [Span], host: HostRange, taken: [Span]) -> List<Extent>? {
  proved require spans.are_ascending(cover) and spans.are_ascending(taken)
  claim if result is some(extents) {
    extents.size == cover.size
      and mapped_count(extents) == spans.total_size(cover)
      and are_sorted_and_apart(extents)
      and every at, extent in extents {
        extent.container_start == cover[at].first
          and extent.count == cover[at].size()
          and is_allowed(extent, host)
      }
  }

  claim if result is some(extents) { are_lowest_clear(extents, host, taken) }
  claim if result is none {
    every starts: List<Int> { not are_clear_starts(starts, cover, host, taken) }
  }

  claim if result is none {
    every start in host.start..=host.start + host.count - spans.total_size(cover) {
      not spans.is_clear(start, start + spans.total_size(cover) - 1, taken)
    }
  }

  claim if taken.is_empty() {
    (result is none) == (spans.total_size(cover) > host.count)
      and if result is some(extents) { are_packed_from(host.start, extents) }
  }

  var extents = List<Extent>(), next = Int(host.start)
  for at, span in cover {
    invariant extents.size == at and are_sorted_and_apart(extents)
    invariant mapped_count(extents) == spans.total_size(cover[..at])
    invariant next == host_end(extents, host) and are_lowest_clear(extents, host, taken)

    // No other way to place the spans is ever ahead of this one.
    invariant every starts: List<Int> {
      if are_clear_starts(starts, cover, host, taken) and at < cover.size { next <= starts[at] }
    }

    invariant every block: Int {
      if host.start <= block and spans.is_clear(block, block + spans.total_size(cover) - 1, taken) {
        next <= block + spans.total_size(cover[..at])
      }
    }

    start = first_room(next, span.size(), taken)
    next = start + span.size()
    if next > Int(host.start) + host.count { return none }

    extents.push(Extent {
      container_start: span.first,
      host_start: Id(start),
      count: u32(span.size()),
    })
  }

  extents
}

// Returns the lowest start, from `from` on, of `size` IDs in a row of which none is taken.
fn first_room(from: Size, size: Size, taken: [Span]) -> Size {
  proved require spans.are_ascending(taken) and size >= 1
  claim result >= from and spans.is_clear(result, result + size - 1, taken)
  claim every start in from..result { not spans.is_clear(start, start + size - 1, taken) }

  var room = from
  for span in taken[taken.partition_point(span => span.last < from)..] {
    if room + size <= span.first { break }
    room = Int(span.last) + 1
  }

  room
}

// Returns the count of the shortest range from `start` in which the spans can be placed, if any.
pub fn shortest_range(cover: [Span], start: Id, taken: [Span]) -> u32? {
  proved require spans.are_ascending(cover) and spans.are_ascending(taken)

  // A range's length decides whether the spans fit, but not where they go.
  extents = try place(cover, HostRange { start, count: 0xffff_ffff - start }, taken)
  last = extents.last() else return 0
  last.host_start + last.count - start
}

// Returns how many of the `size` IDs from `from` on aren't taken.
pub fn clear_count(from: Id, size: u32, taken: [Span]) -> u32 {
  proved require spans.are_ascending(taken)
  claim result == range_list(from, from + size).count(id => spans.is_clear(id, id, taken))

  end = Int(from) + size
  proof spans_take_their_overlaps(from, end, taken)
  prove every done in 0..=taken.size {
    0 <= taken[..done].sum(span => overlap(span, from, end)) <= size
  } by {
    spans_take_their_overlaps(from, end, taken[..done])
  }

  u32(size - taken.sum(span => max(min(Int(span.last) + 1, end) - max(span.first, from), 0)))
}

pub spec fn mapped_count(extents: [Extent]) -> Int { extents.sum(extent => extent.count) }

pub spec fn are_sorted_and_apart(extents: [Extent]) -> Bool {
  every later in 0..extents.size {
    every earlier in 0..later {
      extents[earlier].container_start + extents[earlier].count <= extents[later].container_start
        and extents[earlier].host_start + extents[earlier].count <= extents[later].host_start
    }
  }
}

// Each extent's host IDs come straight after those of the extents before it.
pub spec fn are_packed_from(start: Int, extents: [Extent]) -> Bool {
  every at, extent in extents { extent.host_start == start + mapped_count(extents[..at]) }
}

// Where the last of the extents ends on the host, or where the range starts if there are none.
pub spec fn host_end(extents: [Extent], host: HostRange) -> Int {
  if extents.last() is some(last) { last.host_start + last.count } else { host.start }
}

// The kernel refuses an extent that's empty, or that reaches the reserved ID.
pub spec fn is_allowed(extent: Extent, host: HostRange) -> Bool {
  extent.count > 0
    and extent.container_start + extent.count <= 0xffff_ffff
    and host.start <= extent.host_start
    and extent.host_start + extent.count <= host.start + host.count
}

// Each extent has the lowest block of clear host IDs that's above the extent before it.
pub spec fn are_lowest_clear(extents: [Extent], host: HostRange, taken: [Span]) -> Bool {
  every at, extent in extents {
    from = host_end(extents[..at], host)
    from <= extent.host_start
      and spans.is_clear(extent.host_start, extent.host_start + extent.count - 1, taken)
      and every start in from..extent.host_start {
        not spans.is_clear(start, start + extent.count - 1, taken)
      }
  }
}

// From these starts, the spans would lie whole and in order in the range, on no taken ID.
pub spec fn are_clear_starts(starts: [Int], cover: [Span], host: HostRange, taken: [Span]) -> Bool {
  starts.size == cover.size and every at, span in cover {
    end = starts[at] + span.size()
    host.start <= starts[at]
      and end <= host.start + host.count
      and spans.is_clear(starts[at], end - 1, taken)
      and (at + 1 == cover.size or end <= starts[at + 1])
  }
}
