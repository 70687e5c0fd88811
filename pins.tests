fn pin_of(container_start: u32, host_start: u32, count: u32) -> Pin {
  Pin { container_start, host_start, count }
}

fn verdict(pins: [Pin]) -> Text {
  if find_bad(pins) is some(bad) { "{bad}" } else { "fine" }
}

test "an empty pin is bad" {
  expect verdict([pin_of(5, 5, 1), pin_of(0, 1000, 0)]) == "the pin (0, 1000, 0) is empty"
}

test "a pin may end just below the reserved ID, on either side" {
  expect verdict([pin_of(0xffff_fffe, 1000, 1), pin_of(0, 0xffff_fffd, 2)]) == "fine"
  expect verdict([pin_of(0, 0, 0xffff_ffff)]) == "fine"

  pin = each(
    pin_of(0xffff_fffe, 1000, 2),
    pin_of(0, 0xffff_fffe, 2),
    pin_of(0xffff_ffff, 1000, 1),
    pin_of(0, 0xffff_ffff, 1),
    pin_of(0xffff_ffff, 0xffff_ffff, 0xffff_ffff),
  )

  expect verdict([pin]) == "the pin {pin} goes past ID 4294967294"
}

test "pins may touch, but not share an ID, wherever they are in the list" {
  expect verdict([pin_of(2, 1002, 1), pin_of(0, 1000, 2)]) == "fine"
  expect verdict([pin_of(1, 2000, 1), pin_of(9, 9, 1), pin_of(0, 1000, 2)])
    == "the pin (1, 2000, 1) shares a container ID with the pin (0, 1000, 2)"
  expect verdict([pin_of(0, 1000, 2), pin_of(3, 3, 1), pin_of(5, 1001, 1)])
    == "the pin (5, 1001, 1) shares a host ID with the pin (0, 1000, 2)"
}

test "a pin that's given twice clashes with itself" {
  expect verdict([pin_of(0, 1000, 1), pin_of(0, 1000, 1)])
    == "the pin (0, 1000, 1) shares a container ID with the pin (0, 1000, 1)"
}

test "a pin's own fault comes before any clash, and a clash in the container before the host" {
  expect verdict([pin_of(0, 1000, 2), pin_of(1, 1001, 1)])
    == "the pin (1, 1001, 1) shares a container ID with the pin (0, 1000, 2)"
  expect verdict([pin_of(0, 1000, 2), pin_of(1, 2000, 1), pin_of(9, 3000, 0)])
    == "the pin (9, 3000, 0) is empty"
}

test "the pins' spans are in ascending order on either side" {
  pins = [pin_of(9, 100, 1), pin_of(0, 0xffff_fffd, 2)]
  expect spans_on(:container, pins) == [Span { first: 0, last: 1 }, Span { first: 9, last: 9 }]
  expect spans_on(:host, pins)
    == [Span { first: 100, last: 100 }, Span { first: 0xffff_fffd, last: 0xffff_fffe }]
}
