test "addresses are read as a host, a network or a range" {
  expect Addresses.read("10.0.0.7")?.span == Span { first: 0x0a00_0007, last: 0x0a00_0007 }
  expect Addresses.read("10.1.0.0/16")?.span == Span { first: 0x0a01_0000, last: 0x0a01_ffff }
  expect Addresses.read("10.0.0.9-10.0.1.2")?.span == Span { first: 0x0a00_0009, last: 0x0a00_0102 }
  expect Addresses.read(each("any", "0.0.0.0/0"))?.span == all_addresses
}

test "addresses are written in their shortest form" {
  (given, written) = each(
    ("10.0.0.0-10.0.0.255", "10.0.0.0/24"),
    ("10.0.0.128-10.0.1.127", "10.0.0.128-10.0.1.127"),
    ("10.0.0.7/32", "10.0.0.7"),
    ("128.0.0.0/1", "128.0.0.0/1"),
    ("0.0.0.0/0", "any"),
  )
  expect Addresses.read(given) is some(addresses) and "{addresses}" == written
}

test "doubtful addresses are refused" {
  text = each(
    "",
    "10.1.2.3/16",
    "10.0.0.0/33",
    "10.0.0.2-10.0.0.1",
    "10.0.0.1-",
    "010.0.0.1",
    "10.1",
    "::1",
    "::/0",
    "::ffff:10.0.0.1",
  )
  expect Addresses.read(text) is none
}

test "ports are read up to 65535" {
  expect Ports.read("0-65535")?.span == all_ports
  expect Ports.read("2575")?.span == Span { first: 2575, last: 2575 }
  expect Ports.read(each("", "-", "-1", "+1", "65536", "9-8", "1-2-3", "4294967297", "http"))
    is none
}

test "a protocol is a name or a number" {
  expect Protocols.read(each("tcp", "6"))?.span == Span { first: 6, last: 6 }
  expect Protocols.read("udp")?.span == Span { first: 17, last: 17 }
  expect Protocols.read("icmp")?.span == Span { first: 1, last: 1 }
  expect Protocols.read(each("tcp-udp", "256", "")) is none
}

test "what's written reads back" (span: Span) {
  expect Addresses.read("{Addresses { span }}")?.span == span
  if span.last <= 65_535 { expect Ports.read("{Ports { span }}")?.span == span }
  if span.last <= 255 { expect Protocols.read("{Protocols { span }}")?.span == span }
}
