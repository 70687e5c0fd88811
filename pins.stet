// Pins are the entries of a map that the caller dictates. This module refuses the bad ones.

import ./extentmap { HostRange }

// An entry that has to be in a map just as it's given here.
pub data Pin { container_start: u32, host_start: u32, count: u32 }

Pin is Shown {
  fn text(self) -> Text { "({@container_start}, {@host_start}, {@count})" }
}

// What's wrong with a pin. The two cases that hold a pin give the one that it clashes with.
pub type PinFault =
  | empty
  | reaches_reserved_id
  | shares_host_id_with_range
  | shares_container_id(Pin)
  | shares_host_id(Pin)

pub data BadPin { pin: Pin, fault: PinFault }

BadPin is Shown {
  fn text(self) -> Text {
    match @fault {
      :empty => "the pin {@pin} is empty"
      :reaches_reserved_id => "the pin {@pin} goes past ID 4294967294"
      :shares_host_id_with_range => "the pin {@pin} shares a host ID with the host range"
      :shares_container_id(other) => "the pin {@pin} shares a container ID with the pin {other}"
      :shares_host_id(other) => "the pin {@pin} shares a host ID with the pin {other}"
    }
  }
}

type Side = container | host

fn Pin.start(self, side: Side) -> Int {
  match side {
    :container => @container_start
    :host => @host_start
  }
}

fn Pin.end(self, side: Side) -> Int { @start(side) + @count }

// Returns what's wrong with one of the pins, or none if a map can have them all beside that range.
pub fn find_bad(pins: [Pin], host: HostRange) -> BadPin? {
  for pin in pins {
    if own_fault(pin, host) is some(fault) { return BadPin { pin, fault } }
  }

  if find_overlap(pins, :container) is some((lower, pin)) {
    return BadPin { pin, fault: :shares_container_id(lower) }
  }

  (lower, pin) = try find_overlap(pins, :host)
  BadPin { pin, fault: :shares_host_id(lower) }
}

fn own_fault(pin: Pin, host: HostRange) -> PinFault? {
  if pin.count == 0 { return :empty }
  if max(pin.end(:container), pin.end(:host)) > 0xffff_ffff { return :reaches_reserved_id }
  if max(pin.start(:host), Int(host.start)) < min(pin.end(:host), Int(host.start) + host.count) {
    return :shares_host_id_with_range
  }

  none
}

// Returns two pins that share an ID on that side, with the lower one first.
fn find_overlap(pins: [Pin], side: Side) -> (Pin, Pin)? {
  sorted = pins.sorted_by(pin => pin.start(side))
  for at in 1..sorted.size {
    if sorted[at].start(side) < sorted[at - 1].end(side) { return (sorted[at - 1], sorted[at]) }
  }

  none
}
