// The older C encoder and decoder, which are in legacy/. old_codec.c answers the port.

// A frame's fields as the C code has them. Nothing is assumed about their values.
pub data Fields { gauge: u16, run: u16, sent_at: u32, uptime: u32, total: u16, ages: List<u16> }

pub type Refusal = bad_length | bad_checksum | bad_version | bad_fields

pub port OldCodec {
  encode(fields: Fields) readonly -> List<u8> fails Refusal
  decode(bytes: [u8]) readonly -> Fields fails Refusal
}
