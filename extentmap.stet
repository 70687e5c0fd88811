// Fits a short ID map over the owners and groups that a container image's layers use.

must be proved
must only panic explicitly

part laws, pinned_ids, problems, rootless, rules
part proofs/carrying, proofs/entries, proofs/free_ids, proofs/pin_order, proofs/steps

import io
import ./layers
import ./pins as pin_rules { BadPin, Pin }
import ./placing { are_packed_from, are_sorted_and_apart, host_end, is_allowed, mapped_count }
import ./spans { Span }

// No export can go round the scan, and what's proved of it, to reach a file.
claim never uses files except [layers.used_ids]

pub type Id = spans.Id
pub type Limit = spans.Limit
pub type HostRange = placing.HostRange
pub type Extent = placing.Extent

pub data IdMap {
  // In the order of their container IDs. Apart from any pins, that's their order on the host too.
  extents: List<Extent>,
  // How many of the mapped IDs aren't in use. A pin's IDs don't count.
  wasted: u32,
}

// Scans the layer folders, and fits one map over all their owners and groups, as `fit_ids` does.
// Fails if any part of a layer can't be examined.
export fn fit_layers(folders: [Text], host: HostRange, max_extents: Limit) waits -> IdMap
    fails io.Error | HostRangeTooSmall {
  claim if succeeds {
    any layers.used_ids(scanned) returned ids {
      scanned == folders and is_best_map(result, ids.pooled(), host, max_extents)
    }
  }

  claim if fails HostRangeTooSmall { needed, available } {
    any layers.used_ids(scanned) returned ids {
      scanned == folders
        and is_fewest_needed(needed, ids.pooled(), [], max_extents)
        and needed > host.count
        and available == host.count
    }
  }

  // An I/O error is the scan's own, and a scan that fails is never passed over or tried again.
  claim if fails io.Error(error) {
    any layers.used_ids(scanned) failed cause { scanned == folders and cause == error }
  }

  claim layers.used_ids.calls.size == 1
  claim never uses files except [files.read]
  claim never panics

  fit_ids(layers.used_ids(folders).pooled(), host, max_extents)
}

// Returns the map of at most `max_extents` extents that covers `ids` and wastes the fewest host
// IDs.
export fn fit_ids(ids: Set<Id>, host: HostRange, max_extents: Limit) -> IdMap
    fails HostRangeTooSmall {
  claim if succeeds { is_best_map(result, ids, host, max_extents) }
  claim if fails HostRangeTooSmall { needed, available } {
    is_fewest_needed(needed, ids, [], max_extents)
      and needed > host.count
      and available == host.count
  }

  claim never panics
  claim terminates

  cover = spans.cover(ids, [], max_extents)
  needed = cover.sum(span => span.size())
  extents = placing.place(cover, host, [])
    else fail HostRangeTooSmall { needed: u32(needed), available: host.count }

  IdMap { extents, wasted: u32(needed - ids.size) }
}
