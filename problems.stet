// Why a map can't be made, and the message for each reason.

part of extentmap

// Even the smallest map within the limit takes `needed` host IDs.
pub data HostRangeTooSmall { needed: u32, available: u32 }

HostRangeTooSmall is Shown {
  fn text(self) -> Text { "too few host IDs: {@needed} needed, {@available} available" }
}

// Every map with these pins has at least `needed` entries.
pub data LimitTooSmall { needed: Size, given: Limit }

LimitTooSmall is Shown {
  fn text(self) -> Text {
    "the limit is too low: {@needed} entries needed, {@given} allowed"
  }
}

// Enough host IDs are free, but the fitted extents don't fit between the pins whole and in order.
pub data PinsInTheWay {
  needed: u32,
  available: u32,
  // The count of the shortest range from the same start with which this map can be made. It's none
  // if such a range would reach the reserved ID.
  least_count: u32?,
}

PinsInTheWay is Shown {
  fn text(self) -> Text {
    range = if @least_count is some(count) {
      "a range of {count}"
    } else {
      "no range from that start"
    }

    "pins are in the way: {@needed} host IDs needed, {@available} available but not in a row; "
      + "{range} would do"
  }
}

// Why a map can't be made. If several apply, it's the first of them.
pub type MapProblem =
  | bad_pin(BadPin)
  | limit_too_small(LimitTooSmall)
  | host_range_too_small(HostRangeTooSmall)
  | pins_in_the_way(PinsInTheWay)

MapProblem is Shown {
  fn text(self) -> Text {
    match self {
      :bad_pin(problem) => "{problem}"
      :limit_too_small(problem) => "{problem}"
      :host_range_too_small(problem) => "{problem}"
      :pins_in_the_way(problem) => "{problem}"
    }
  }
}

pub type MapKind = user | group

// Says which of the two maps can't be made, and why.
pub data MapError { map: MapKind, problem: MapProblem }

MapError is Shown {
  fn text(self) -> Text { "{@map.name} map: {@problem}" }
}
