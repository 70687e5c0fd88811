// Pins are the entries of a map that the caller dictates. This module refuses the bad ones, and
// says which IDs the good ones have.

import ./spans { Id, Span }

// An entry that has to be in a map just as it's given here.
pub data Pin { container_start: u32, host_start: u32, count: u32 }

Pin is Shown {
  fn text(self) -> Text { "({@container_start}, {@host_start}, {@count})" }
}

// What's wrong with a pin. The two cases that hold a pin give the one that it clashes with.
pub type PinFault = empty | reaches_reserved_id | shares_container_id(Pin) | shares_host_id(Pin)

pub data BadPin { pin: Pin, fault: PinFault }

BadPin is Shown {
  fn text(self) -> Text {
    match @fault {
      :empty => "the pin {@pin} is empty"
      :reaches_reserved_id => "the pin {@pin} goes past ID 4294967294"
      :shares_container_id(other) => "the pin {@pin} shares a container ID with the pin {other}"
      :shares_host_id(other) => "the pin {@pin} shares a host ID with the pin {other}"
    }
  }
}

// Two blocks of IDs, each given by its start and its count, have none in common.
pub spec fn are_apart(start: Int, count: Int, other_start: Int, other_count: Int) -> Bool {
  count == 0
    or other_count == 0
    or start + count <= other_start
    or other_start + other_count <= start
}

spec fn are_apart_in_container(a: Pin, b: Pin) -> Bool {
  are_apart(a.container_start, a.count, b.container_start, b.count)
}

spec fn are_apart_on_host(a: Pin, b: Pin) -> Bool {
  are_apart(a.host_start, a.count, b.host_start, b.count)
}

spec fn reaches_reserved_id(pin: Pin) -> Bool {
  pin.container_start + pin.count > 0xffff_ffff or pin.host_start + pin.count > 0xffff_ffff
}

pub spec fn are_good(pins: [Pin]) -> Bool {
  (every pin in pins { pin.count > 0 and not reaches_reserved_id(pin) })
    and every later in 0..pins.size {
      every earlier in 0..later {
        are_apart_in_container(pins[earlier], pins[later])
          and are_apart_on_host(pins[earlier], pins[later])
      }
    }
}

// A pin clashes with an equal one only if it was given twice.
spec fn has_both(pins: [Pin], a: Pin, b: Pin) -> Bool {
  pins.has(a) and pins.has(b) and (a != b or pins.count_of(a) >= 2)
}

// The pin is one of those that were given, and it has the fault that it's blamed for.
pub spec fn is_really_bad(bad: BadPin, pins: [Pin]) -> Bool {
  pin = bad.pin
  pins.has(pin) and match bad.fault {
    :empty => pin.count == 0
    :reaches_reserved_id => reaches_reserved_id(pin)
    :shares_container_id(other) =>
      has_both(pins, other, pin) and not are_apart_in_container(other, pin)
    :shares_host_id(other) => has_both(pins, other, pin) and not are_apart_on_host(other, pin)
  }
}

// A pin has a block of IDs in the container, and another on the host.
pub type Side = container | host

fn Pin.start(self, side: Side) -> Int {
  match side {
    :container => @container_start
    :host => @host_start
  }
}

fn Pin.end(self, side: Side) -> Int { @start(side) + @count }

// Returns what's wrong with one of the pins, or none if a map can have them all.
pub fn find_bad(pins: [Pin]) -> BadPin? {
  claim (result is none) == are_good(pins)
  claim if result is some(bad) { is_really_bad(bad, pins) }

  for pin in pins {
    if own_fault(pin) is some(fault) { return BadPin { pin, fault } }
  }

  if find_overlap(pins, :container) is some((lower, pin)) {
    return BadPin { pin, fault: :shares_container_id(lower) }
  }

  (lower, pin) = try find_overlap(pins, :host)
  BadPin { pin, fault: :shares_host_id(lower) }
}

fn own_fault(pin: Pin) -> PinFault? {
  if pin.count == 0 { return :empty }
  if max(pin.end(:container), pin.end(:host)) > 0xffff_ffff { return :reaches_reserved_id }
  none
}

// Returns two pins that share an ID on that side, with the lower one first.
fn find_overlap(pins: [Pin], side: Side) -> (Pin, Pin)? {
  proved require every pin in pins { pin.count > 0 }
  claim (result is none) == every later in 0..pins.size {
    every earlier in 0..later {
      pins[earlier].end(side) <= pins[later].start(side)
        or pins[later].end(side) <= pins[earlier].start(side)
    }
  }

  claim if result is some((lower, upper)) {
    has_both(pins, lower, upper) and lower.start(side) <= upper.start(side) < lower.end(side)
  }

  sorted = pins.sorted_by(pin => pin.start(side))
  for at in 1..sorted.size {
    // No pin is empty, so if each so far ends before the next starts, they're all apart.
    invariant every later in 0..min(at, sorted.size) {
      every earlier in 0..later { sorted[earlier].end(side) <= sorted[later].start(side) }
    }

    if sorted[at].start(side) < sorted[at - 1].end(side) { return (sorted[at - 1], sorted[at]) }
  }

  none
}

pub spec fn are_spans_on(side: Side, blocks: [Span], pins: [Pin]) -> Bool {
  blocks.size == pins.size and spans.are_ascending(blocks) and every block: Span {
    blocks.has(block)
      == any pin in pins { block.first == pin.start(side) and block.size() == pin.count }
  }
}

// Returns the IDs that each pin has on that side, in ascending order.
pub fn spans_on(side: Side, pins: [Pin]) -> List<Span> {
  proved require are_good(pins)
  claim are_spans_on(side, result, pins)
  claim every first: Int, last: Int {
    spans.is_clear(first, last, result)
      == every pin in pins { pin.end(side) <= first or last < pin.start(side) }
  }

  // Sorting the pins first would be slower, since each comparison would have to choose the side.
  var blocks = pins.map(pin => Span { first: Id(pin.start(side)), last: Id(pin.end(side) - 1) })
  blocks.sort_by(block => block.first)
  blocks
}

pub proof fn order_is_ignored(side: Side, pins: [Pin], same: [Pin]) {
  require are_good(pins), is_permutation(pins, same)
  claim are_good(same)
  claim identical(spans_on(side, pins), spans_on(side, same))

  same_spans_agree(side, spans_on(side, pins), spans_on(side, same), pins, same)
}

proof fn same_spans_agree(side: Side, a: [Span], b: [Span], pins: [Pin], same: [Pin]) {
  require are_spans_on(side, a, pins), are_spans_on(side, b, same), is_permutation(pins, same)
  claim identical(a, b)

  prove every block: Span { a.has(block) == b.has(block) }

  // Ascending lists with the same members are the same list.
  same_members_sorted(a, b, (low, high) => low.last < high.first)
}
