import codec

const ticket = Ticket(0x0102_0304_0506_0708)

// The fields are in hex, with spaces between them.
fn datagram(kind: Str, fields: Str) -> List<u8> {
  rest = codec.from_hex("0102030405060708{fields.replace(" ", "")}") else panic("bad hex")
  concat(["GR1", kind, rest])
}

const join_fields = "0000000000000009 000000000000000a 0102"
const frame_fields = "00000005 0002 00001388 ffffffff 00000100"

fn sample_frame() -> Frame {
  sighting = Sighting { checkpoint: 2, checkpoint_ms: 5000, position: Point { x: -1, y: 256 } }
  Frame { number: 5, sighting, pose: [0xab] }
}

test "each request is read as PROTOCOL.md lays it out" {
  join = Join { nonce: 9, player: PlayerId(10), level: 258, limit: 8, name: "é" }
  expect parse(concat(["GR1H", [u8(0); 15], [9]])) == (Ticket(0), :hello(9))
  expect parse(datagram("J", "{join_fields} 08 c3a9")) == (ticket, :join(join))
  expect parse(datagram("F", "{frame_fields} ab")) == (ticket, :frame(sample_frame()))
  expect parse(datagram("E", "0000000000000003")) == (ticket, :entrance_seen(3))
  expect parse(datagram("X", "0000000000000003")) == (ticket, :exit_seen(3))
  expect parse(datagram("S", "0000000000000003")) == (ticket, :skip(3))
  expect parse(datagram("L", "")) == (ticket, :leave)
}

test "each reply is written as PROTOCOL.md lays it out" {
  stay = "02 0000000000000003"
  expect encode(ticket, :ticket(9)) == datagram("t", "0000000000000009")
  expect encode(ticket, :welcome) == datagram("w", "")
  expect encode(ticket, :entrance(2, 3, "é")) == datagram("e", "{stay} c3a9")
  expect encode(ticket, :replay_entrance(2, 3, "é")) == datagram("p", "{stay} c3a9")
  expect encode(ticket, :ghost_frame(2, 3, sample_frame()))
    == datagram("f", "{stay} 00000005 ffffffff 00000100 ab")
  for index, reason in [Refusal.no_session, :unknown_level, :unknown_checkpoint, :full] {
    expect encode(ticket, :refusal(reason)) == datagram("r", "0{index + 1}")
  }

  for index, reason in [ExitReason.left_level, :other_branch, :replaced, :skipped] {
    expect encode(ticket, :exit(2, 3, reason)) == datagram("x", "{stay} 0{index + 1}")
  }

  expect encode(ticket, :exit(2, 3, :withdrawn)) == datagram("x", "{stay} 03")
}

test "a burst is its datagrams in order, and their sizes" (replies: List<Reply>) {
  datagrams = replies.map(reply => encode(ticket, reply))
  expect encode_all(replies.map(reply => Outgoing { to: ticket, reply }))
    == (datagrams.flat_map(each => copy each), datagrams.map(each => Int(each.size)))
}

test "the longest name and pose are read, and anything out of range isn't" {
  longest = datagram("F", frame_fields + "00".repeat(64))
  expect parse(longest) is not none and longest.size <= max_request_size
  expect parse(longest + [0]) is none
  expect parse(datagram("J", "{join_fields} 00 {"61".repeat(32)}")) is not none
  expect parse(datagram("J", "{join_fields} 00 {"61".repeat(33)}")) is none
  expect parse(datagram("J", "{join_fields} 09")) is none
  expect parse(datagram("J", "{join_fields} 01 ff")) is none
  expect parse(datagram("L", "00")) is none
}

test "a request that's cut short isn't read" {
  whole = each(datagram("J", "{join_fields} 01"), datagram("F", frame_fields))
  for size in 0..whole.size { expect parse(whole[..size]) is none }
}

// PROTOCOL.md's table of requests, by each one's whole size and the fields that have a range.
fn is_request(bytes: [u8]) -> Bool {
  bytes.size >= 12 and bytes.starts_with("GR1") and match bytes[3] {
    'H' => bytes.size == 20 and bytes.be64(4) == 0
    'J' => 31 <= bytes.size <= 63 and bytes[30] <= 8 and bytes[31..].utf8() is not none
    'F' => 30 <= bytes.size <= 94
    'E' | 'X' | 'S' => bytes.size == 20
    'L' => bytes.size == 12
    else => false
  }
}

test "a datagram of any size, with any one byte set, is read just if it's a request" {
  blank = concat(["GR1", each("H", "J", "F", "E", "X", "S", "L"), [u8(0); max_request_size]])
  value = u8(each(1, 8, 9, 0x80))
  for size in 1..=max_request_size {
    for at in 0..=size {
      var bytes = copy blank
      bytes[at] = value
      expect (parse(bytes[..size]) is not none) == is_request(bytes[..size])
    }
  }
}

test "no datagram makes the parser panic" (rest: List<u8>) {
  _ = parse(concat([datagram(each("H", "J", "F", "E", "X", "S", "L"), ""), rest]))
}
