// Connections, and the sets of them that a rule can describe.

pub const max_protocol = 255
pub const max_port = 65_535
pub const max_address = 0xffff_ffff

pub const icmp = 1
pub const tcp = 6
pub const udp = 17

// All that a firewall looks at. The protocol is an IP protocol number, and the addresses are IPv4.
pub data Connection {
  protocol: u32,
  source: u32,
  source_port: u32,
  destination: u32,
  destination_port: u32,
} where protocol <= max_protocol and source_port <= max_port and destination_port <= max_port

// A range of protocols, addresses or ports, including both ends.
pub data Span { first: u32, last: u32 } where first <= last

pub fn Span.has(self, value: u32) -> Bool { @first <= value <= @last }

fn Span.overlaps(self, other: Span) -> Bool { @first <= other.last and other.first <= @last }

pub fn Span.contains(self, other: Span) -> Bool { @first <= other.first and other.last <= @last }

fn Span.intersection(self, other: Span) -> Span {
  require @overlaps(other)

  Span { first: max(@first, other.first), last: min(@last, other.last) }
}

// The connections that have each field in its span. There's always at least one.
pub data Traffic {
  protocol: Span,
  source: Span,
  source_port: Span,
  destination: Span,
  destination_port: Span,
}
  where protocol.last <= max_protocol
    and source_port.last <= max_port
    and destination_port.last <= max_port

pub const all_protocols = Span { first: 0, last: max_protocol }
pub const all_addresses = Span { first: 0, last: max_address }
pub const all_ports = Span { first: 0, last: max_port }

pub const everything = Traffic {
  protocol: all_protocols,
  source: all_addresses,
  source_port: all_ports,
  destination: all_addresses,
  destination_port: all_ports,
}

// This is what it means for a rule to match. Every claim about traffic is stated in its terms.
pub fn Traffic.has(self, connection: Connection) -> Bool {
  @protocol.has(connection.protocol)
    and @source.has(connection.source)
    and @source_port.has(connection.source_port)
    and @destination.has(connection.destination)
    and @destination_port.has(connection.destination_port)
}

pub fn Traffic.overlaps(self, other: Traffic) -> Bool {
  @destination.overlaps(other.destination)
    and @source.overlaps(other.source)
    and @destination_port.overlaps(other.destination_port)
    and @protocol.overlaps(other.protocol)
    and @source_port.overlaps(other.source_port)
}

pub fn Traffic.contains(self, other: Traffic) -> Bool {
  @destination.contains(other.destination)
    and @source.contains(other.source)
    and @destination_port.contains(other.destination_port)
    and @protocol.contains(other.protocol)
    and @source_port.contains(other.source_port)
}

pub fn Traffic.intersection(self, other: Traffic) -> Traffic {
  require @overlaps(other)
  claim every c: Connection { result.has(c) == (@has(c) and other.has(c)) }

  Traffic {
    protocol: @protocol.intersection(other.protocol),
    source: @source.intersection(other.source),
    source_port: @source_port.intersection(other.source_port),
    destination: @destination.intersection(other.destination),
    destination_port: @destination_port.intersection(other.destination_port),
  }
}

// Returns one of the connections. Where there's a choice, it's one that a person could try, such as
// HTTPS between two hosts, and not port 0 of a network's own address.
pub fn Traffic.example(self) -> Connection {
  claim @has(result)

  Connection {
    protocol: @protocol.pick(tcp),
    source: @source.pick(0x0a00_0001),  // 10.0.0.1
    source_port: @source_port.pick(49_152),
    destination: @destination.pick(0x0a00_0002),
    destination_port: @destination_port.pick(443),
  }
}

// Another of the connections, with other addresses if there's a choice.
pub fn Traffic.second_example(self) -> Connection {
  claim @has(result)

  Connection {
    ..@example(),
    source: @source.pick_high(0xc000_0201),  // 192.0.2.1
    destination: @destination.pick_high(0xc000_0202),
  }
}

fn Span.pick_high(self, preferred: u32) -> u32 {
  if @has(preferred) { preferred } else if @first < @last { @last - 1 } else { @last }
}

fn Span.pick(self, preferred: u32) -> u32 {
  if @has(preferred) { preferred } else if @first < @last { @first + 1 } else { @first }
}

// About how many connections there are. There can be 2^104.
pub fn Traffic.volume(self) -> F64 {
  @protocol.width() * @source.width() * @source_port.width() * @destination.width()
    * @destination_port.width()
}

fn Span.width(self) -> F64 { F64(@last - @first) + 1.0 }

// Returns what's left of this traffic around the hole, in at most ten pieces.
pub fn Traffic.without(self, hole: Traffic) -> List<Traffic> {
  require @overlaps(hole)
  claim every piece in result { @contains(piece) and not piece.overlaps(hole) }
  claim every c: Connection {
    if @has(c) {
      hole.has(c) or any piece in result { piece.has(c) }
    }
  }

  // Each field in turn has what's below and above the hole cut off, until the rest is inside it.
  var pieces = List<Traffic>(), rest = self
  for done, field in Field.all {
    invariant @contains(rest) and rest.overlaps(hole)
    invariant every f: Field {
      if Int(f) < done { hole.span(f).contains(rest.span(f)) }
    }

    invariant every c: Connection {
      if @has(c) {
        rest.has(c) or any piece in pieces { piece.has(c) }
      }
    }

    (whole, gap) = (rest.span(field), hole.span(field))
    if whole.first < gap.first {
      pieces.push(rest.narrowed(field, Span { first: whole.first, last: gap.first - 1 }))
    }

    if gap.last < whole.last {
      pieces.push(rest.narrowed(field, Span { first: gap.last + 1, last: whole.last }))
    }

    rest = rest.narrowed(field, whole.intersection(gap))
  }

  pieces
}

// Returns the ways to cut this traffic in two or three, at the other's edges in one field.
pub fn Traffic.cuts(self, other: Traffic) -> List<List<Traffic>> {
  require @overlaps(other)
  claim every parts in result { @is_made_of(parts) }

  var cuts = List<List<Traffic>>()
  for field in Field.all {
    inside = @narrowed(field, @span(field).intersection(other.span(field)))
    if inside != self { cuts.push(@without(inside) + [inside]) }
  }

  cuts
}

pub spec fn Traffic.is_made_of(self, parts: [Traffic]) -> Bool {
  (every part in parts { @contains(part) }) and every c: Connection {
    if @has(c) {
      any part in parts { part.has(c) }
    }
  }
}

pub type Field = protocol | source_port | source | destination | destination_port

pub spec fn Connection.value(self, field: Field) -> u32 {
  match field {
    :protocol => @protocol
    :source_port => @source_port
    :source => @source
    :destination => @destination
    :destination_port => @destination_port
  }
}

pub fn Traffic.span(self, field: Field) -> Span {
  match field {
    :protocol => @protocol
    :source_port => @source_port
    :source => @source
    :destination => @destination
    :destination_port => @destination_port
  }
}

// A band runs right across the part, so that one field says which of the part's connections it has.
// Returns that field, or none if it takes several, or this has all of the part.
pub fn Traffic.band_field(self, part: Traffic) -> Field? {
  claim if result is some(field) {
    every c: Connection {
      if part.has(c) { @has(c) == @span(field).has(c.value(field)) }
    }
  }

  match (
    @protocol.contains(part.protocol),
    @source_port.contains(part.source_port),
    @source.contains(part.source),
    @destination.contains(part.destination),
    @destination_port.contains(part.destination_port),
  ) {
    (false, true, true, true, true) => :protocol
    (true, false, true, true, true) => :source_port
    (true, true, false, true, true) => :source
    (true, true, true, false, true) => :destination
    (true, true, true, true, false) => :destination_port
    else => none
  }
}

pub fn Traffic.narrowed(self, field: Field, span: Span) -> Traffic {
  require @span(field).contains(span)

  match field {
    :protocol => Traffic { ..self, protocol: span }
    :source_port => Traffic { ..self, source_port: span }
    :source => Traffic { ..self, source: span }
    :destination => Traffic { ..self, destination: span }
    :destination_port => Traffic { ..self, destination_port: span }
  }
}
