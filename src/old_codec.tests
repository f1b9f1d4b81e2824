// These tests call the real C code.
import codec

// These bytes were packed from the layout in gauge_frame.h, without the C code.
const sample_hex = "01000700036acc5b40000151802fff0000012cb64f"

fn sample_bytes() -> List<u8> { codec.from_hex(sample_hex) else panic("the sample is hex") }

fn sample() -> Fields {
  Fields { gauge: 7, run: 3, sent_at: 1_791_777_600, uptime: 86_400, total: 4095, ages: [0, 300] }
}

test "the encoder and the decoder follow the layout" {
  expect codec.hex(OldCodec.encode(sample())) == sample_hex
  expect OldCodec.decode(sample_bytes()) == sample()
}

test "what is encoded decodes to the same fields" (fields: Fields) {
  bytes = OldCodec.encode(fields) catch :bad_fields { return }
  expect OldCodec.decode(bytes) == fields
}

test "the encoder refuses tips that no gauge could have counted" {
  fields = each(
    Fields { ..sample(), total: 4096 },
    Fields { ..sample(), uptime: 4094 },
    Fields { ..sample(), ages: [1, 2, 3, 4, 5, 6, 7] },
    Fields { ..sample(), ages: [5, 5] },
    Fields { ..sample(), ages: [6, 5] },
    Fields { ..sample(), uptime: 300, total: 2 },
  )

  expect OldCodec.encode(fields) fails :bad_fields
}

test "the decoder notices any flipped bit" {
  var bytes = sample_bytes()
  bytes[each(0..bytes.size)] ^= u8(1) << each(0..8)
  expect OldCodec.decode(bytes) fails :bad_checksum
}

test "the decoder refuses a frame that is too short or too long" {
  expect OldCodec.decode(List.filled(each(0, 16, 30, 1000), u8(0))) fails :bad_length
}
