// What the tests of the exports share: short ways to write a request, a layer and an answer.

import file_details
import io
import ./extentmap { HostRange, IdMap, MapRequest, fit_pinned_ids }
import ./pins { Pin }
import ./spans { Id, Limit }

// A pin's container start, host start and count.
pub type Triple = (u32, u32, u32)

pub fn request_of(start: Id, count: u32, pins: [Triple], extra_ids: [Id] = []) -> MapRequest {
  MapRequest {
    host: HostRange { start, count },
    extra_ids: Set.of(extra_ids),
    pins: pins.map(pin => Pin { container_start: pin.0, host_start: pin.1, count: pin.2 }),
  }
}

pub fn described(map: IdMap) -> Text {
  entries = map.extents.map(entry => "({entry.container_start}, {entry.host_start}, {entry.count})")
  "{entries.join(" ")} wastes {map.wasted}"
}

// Describes the map, or returns the message of its failure.
pub fn pinned_map(ids: [Id], request: MapRequest, limit: Limit) -> Text {
  described(fit_pinned_ids(Set.of(ids), request, limit)) catch problem { "{problem}" }
}

pub fn in_the_way(needed: Int, available: Int, would_do: Int?) -> Text {
  "pins are in the way: {needed} host IDs needed, {available} available but not in a row; "
    + if would_do is some(count) {
      "a range of {count} would do"
    } else {
      "no range from that start would do"
    }
}

// The owner and the group of each file in a small image.
pub const base_owners: List<(Int, Int)> = [(33, 4), (101, 5), (0, 8), (0, 42)]

// Makes a folder with a file for each owner and group. The folder itself belongs to 0:0.
pub fn make_layer(folder: Path, owners: [(Int, Int)]) {
  io.make_folders(folder)
  for at, (user, group) in owners {
    io.save("{folder}/{at}", "")
    file_details.chown("{folder}/{at}", user, group)
  }
}

// Drawn values are kept small, so that IDs, pins and ranges often meet.
pub type SmallId = u32 where it < 24
pub type SmallCount = u32 where it < 4
pub type SmallLimit = Int where 1 <= it <= 7
pub data SmallPin { container_start: SmallId, host_start: SmallId, count: SmallCount }
pub type FewPins = List<SmallPin> where it.size <= 4

pub fn ids_from(start: u32, count: u32) -> List<Id> {
  List.filled_by(Size(count), at => Id(start + at))
}
