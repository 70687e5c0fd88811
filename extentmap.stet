// Fits a short ID map over the owners and groups that a container image's layers use.

must be proved

import io
import ./layers
import ./spans

pub type Id = spans.Id
pub type Limit = spans.Limit

// The `count` host IDs from `start` on, as a line of /etc/subuid gives them.
pub data HostRange { start: Id, count: u32 }
  where Int(start) + Int(count) <= 0xffff_ffff, "the host range goes past ID 4294967294"

// One line of a uid_map or a gid_map, with the fields in the kernel's order.
pub data Extent { container_start: Id, host_start: Id, count: u32 }

pub data IdMap {
  // In ascending order, both in the container and on the host.
  extents: List<Extent>,
  // How many of the mapped IDs aren't in use.
  wasted: u32,
}

// Even the smallest map within the limit takes `needed` host IDs.
pub data HostRangeTooSmall { needed: u32, available: u32 }

HostRangeTooSmall is Shown {
  fn text(self) -> Text { "too few host IDs: {@needed} needed, {@available} available" }
}

// Scans the layer folders, and fits one map over all their owners and groups, as `fit_ids` does.
// Fails if any part of a layer can't be examined.
export fn fit_layers(folders: [Text], host: HostRange, max_extents: Limit) waits -> IdMap
    fails io.Error | HostRangeTooSmall {
  fit_ids(layers.used_ids(folders), host, max_extents)
}

// Returns the map of at most `max_extents` extents that covers `ids` and wastes the fewest host
// IDs.
export fn fit_ids(ids: Set<Id>, host: HostRange, max_extents: Limit) -> IdMap
    fails HostRangeTooSmall {
  cover = spans.cover(ids, max_extents)
  needed = cover.sum(span => span.size())
  if needed > host.count {
    fail HostRangeTooSmall { needed: u32(needed), available: host.count }
  }

  IdMap { extents: place(cover, host.start), wasted: u32(needed - ids.size) }
}

// Gives the spans consecutive blocks of host IDs.
fn place(cover: [spans.Span], host_start: Id) -> List<Extent> {
  var extents = List<Extent>(), next = Int(host_start)
  for span in cover {
    extents.push(Extent {
      container_start: span.first,
      host_start: Id(next),
      count: u32(span.size()),
    })

    next += span.size()
  }

  extents
}
