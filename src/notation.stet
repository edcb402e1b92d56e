// How administrators write protocols, addresses and ports. Each is "any", one value, or a range
// such as "first-last". Addresses may also be a CIDR network.
import addr
import ./traffic { all_addresses, all_ports, all_protocols, Span }

const protocol_names: List<(Text, u32)> = [
  ("icmp", traffic.icmp),
  ("tcp", traffic.tcp),
  ("udp", traffic.udp),
]

pub data Protocols { span: Span } where span.last <= traffic.max_protocol

pub Protocols is Shown {
  fn text(self) -> Text {
    if @span.first == @span.last { return protocol_text(@span.first) }
    span_text(@span, all_protocols, number => "{number}")
  }
}

pub Protocols is FromText {
  is_number = true
  misfit = "must be any, tcp, udp, icmp, a number up to 255, or a range such as 50-51"

  fn read(text: Str) -> Protocols? {
    for (name, number) in protocol_names {
      if name == text {
        return Protocols { span: Span { first: number, last: number } }
      }
    }

    // A range takes only numbers, since nobody who writes "tcp-udp" means protocols 6 to 17.
    Protocols { span: try read_span(text, all_protocols, read_number) }
  }
}

pub data Ports { span: Span } where span.last <= traffic.max_port

pub Ports is Shown {
  fn text(self) -> Text { span_text(@span, all_ports, number => "{number}") }
}

pub Ports is FromText {
  is_number = true
  misfit = "must be any, a port up to 65535, or a range such as 8000-8080"

  fn read(text: Str) -> Ports? { Ports { span: try read_span(text, all_ports, read_number) } }
}

pub data Addresses { span: Span }

pub Addresses is Shown {
  fn text(self) -> Text {
    if prefix_length(@span) is some(length) { return "{address_text(@span.first)}/{length}" }
    span_text(@span, all_addresses, address_text)
  }
}

pub Addresses is FromText {
  misfit = "must be any, an IPv4 address, a network such as 10.1.0.0/16, or a range first-last"

  fn read(text: Str) -> Addresses? {
    if not text.has('/') {
      return Addresses { span: try read_span(text, all_addresses, read_address) }
    }

    // This refuses 10.1.2.3/16, which may be meant as the host or as its network.
    network = try addr.parse_net(text)
    Addresses { span: Span { first: try ipv4(network.first), last: try ipv4(network.last()) } }
  }
}

// What's written reads back, so a downloaded list means what the stored one does.
pub proof fn ports_read_back(span: Span) {
  require span.last <= traffic.max_port
  claim Ports.read(Ports { span }.text()) == Ports { span }
}

pub proof fn protocols_read_back(span: Span) {
  require span.last <= traffic.max_protocol
  claim Protocols.read(Protocols { span }.text()) == Protocols { span }
}

pub proof fn addresses_read_back(span: Span) {
  claim Addresses.read(Addresses { span }.text()) == Addresses { span }

  (first, last) = (address_text(span.first), address_text(span.last))
  prove every byte in first.bytes { byte != '/' and byte != '-' and byte != 'a' }
  prove every byte in last.bytes { byte != '/' and byte != '-' and byte != 'a' }
  prove read_address(first) == span.first and read_address(last) == span.last
  text = Addresses { span }.text()
  if prefix_length(span) is some(length) {
    prove 1 <= length < 32
      and Int(span.last - span.first) + 1 == 1 << (32 - length)
      and Int(span.first) % (1 << (32 - length)) == 0
    prove text.bytes == first.bytes + ['/'] + signed_decimal(length)
    prove addr.parsed_cidr(text) == (addr.Addr.v4(span.first), length)
    prove addr.is_network_start(:v4(span.first), length) by { cases length }
    prove addr.parse_net(text) is some(network) and network.last() == addr.Addr.v4(span.last) by {
      cases length
    }
  } else {
    prove not text.has('/')
    prove read_span(text, all_addresses, read_address) == span
  }
}

pub spec fn spells_protocol(text: Str, number: u32) -> Bool {
  match number {
    1 => text == "icmp"
    6 => text == "tcp"
    17 => text == "udp"
    else => text.bytes == signed_decimal(number)
  }
}

pub fn protocol_text(number: u32) -> Text {
  claim spells_protocol(result, number)

  for (name, known) in protocol_names {
    if known == number { return name }
  }

  "{number}"
}

pub spec fn spells_address(text: Str, address: u32) -> Bool {
  addr.parse_spec(text) == addr.Addr.v4(address)
}

pub fn address_text(address: u32) -> Text {
  claim spells_address(result, address) by { addr.text_round_trip(:v4(address)) }

  "{addr.Addr.v4(address)}"
}

fn span_text(span: Span, all: Span, value_text: fn(u32) -> Text) -> Text {
  if span == all { return "any" }
  if span.first == span.last { return value_text(span.first) }
  "{value_text(span.first)}-{value_text(span.last)}"
}

// Returns none unless the span is a whole network, from a /1 to a /31.
fn prefix_length(span: Span) -> Int? {
  for length in 1..32 {
    size = 1 << (32 - length)
    if Int(span.last - span.first) + 1 == size and Int(span.first) % size == 0 { return length }
  }

  none
}

fn read_span(text: Str, all: Span, read_value: fn(Str) -> u32?) -> Span? {
  if text == "any" { return all }
  (start, end) = text.cut('-')
  first = try read_value(start)
  last = try read_value(end else start)
  if first <= last <= all.last { Span { first, last } } else { none }
}

fn read_number(text: Str) -> u32? { u32.of(try text.to_u64()) }

fn read_address(text: Str) -> u32? { ipv4(try addr.parse(text)) }

fn ipv4(address: addr.Addr) -> u32? {
  if address is :v4(number) { number } else { none }
}
