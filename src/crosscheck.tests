import crc

fn sample() -> Fields {
  Fields { gauge: 7, run: 3, sent_at: 1_791_777_600, uptime: 86_400, total: 4095, ages: [0, 300] }
}

// Adds a right checksum, so that the decoders go on to look at the rest.
fn sealed(take body: List<u8>) -> List<u8> {
  body.put_be16(u16(crc.HighCrc.of(0x1021, 16).update_raw(0xffff, body)))
  body
}

fn sample_body() -> List<u8> {
  bytes = OldCodec.encode(sample())
  copy bytes[..bytes.size - 2]
}

fn expect_agreement(bytes: [u8]) {
  _ = decode(bytes) catch rejection { expect rejection is :damaged(_) }
}

test "the new decoder reads what the old encoder writes" (drawn: Frame, sent_at: u32) {
  sent = Frame { ..drawn, sent_at }
  Frame { gauge, run, uptime, total, ages, .. } = sent
  fields = Fields { gauge, run, sent_at, uptime, total: u16(total), ages }
  bytes = OldCodec.encode(fields) catch :bad_fields { return }
  expect decode(bytes) == sent
}

test "the decoders agree on any bytes" (bytes: List<u8>) {
  expect_agreement(bytes)
  expect_agreement(sealed(bytes))
}

test "the decoders agree on any fields" (header: [u8; 12], total: frame.Total, ages: List<u16>) {
  var body = concat([[u8(1)], header])
  listed = ages.first_items(15)
  body.put_be16(u16(listed.size * 4096 + total))
  for age in listed { body.put_be16(age) }
  expect_agreement(sealed(body))
}

test "the decoders agree on every change to one byte" {
  original = sample_body()
  for at in 0..original.size {
    for value in 0..256 {
      var body = copy original
      body[at] = u8(value)
      expect_agreement(sealed(body))
    }
  }
}

test "both decoders refuse a total or an age that's one more than the uptime allows" {
  (total, age, is_possible) = each((300, 299, true), (301, 299, false), (300, 300, false))
  var body = copy sample_body()[..9]
  body.put_be32(300)
  body.put_be16(u16(4096 + total))
  body.put_be16(u16(age))
  if is_possible {
    expect decode(sealed(body)).ages == [299]
  } else {
    expect decode(sealed(body)) fails :damaged(:bad_fields)
  }
}

test "each kind of damage is named" {
  body = sample_body()
  expect decode(body[..10]) fails :damaged(:bad_length)
  expect decode(sealed(body + [0, 0])) fails :damaged(:bad_length)
  expect decode(body + [0, 0]) fails :damaged(:bad_checksum)
  expect decode(sealed(concat([[u8(2)], body[1..]]))) fails :damaged(:bad_version)
  expect decode(sealed(concat([body[..17], [u8(0), 0]]))) fails :damaged(:bad_fields)
}

// Stands in for an old decoder that gets things wrong.
type FaultyCodec { answer: Fields? }

FaultyCodec is OldCodec {
  fn encode(self, _fields: Fields) -> List<u8> { panic("only decoding is faked") }
  fn decode(self, _bytes: [u8]) -> Fields { @answer else fail Refusal.bad_version }
}

test "a frame is rejected if the old decoder reads other fields" {
  bytes = OldCodec.encode(sample())
  answer = Fields { gauge: 8, run: 4, sent_at: 0, uptime: 0, total: 0, ages: [0] }
  with OldCodec = FaultyCodec { answer } {
    expect decode(bytes) fails :fields_differ([
      "gauge", "run", "sent_at", "uptime", "total", "ages",
    ])
  }

  with OldCodec = FaultyCodec { answer: Fields { ..sample(), total: 0 } } {
    expect decode(bytes) fails :fields_differ(["total"])
  }
}

test "a frame is rejected if the old decoder gives another verdict" {
  bytes = OldCodec.encode(sample())
  with OldCodec = FaultyCodec { answer: none } {
    expect decode(bytes) fails :verdicts_differ
    expect decode([]) fails :verdicts_differ
  }

  with OldCodec = FaultyCodec { answer: sample() } { expect decode([]) fails :verdicts_differ }
}
