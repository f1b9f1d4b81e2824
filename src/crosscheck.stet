// Decodes each frame twice, with the new decoder and with the old one, and compares them.

import ./frame { Frame }
import ./old_codec { Fields, OldCodec, Refusal }

pub type Rejection =
  | damaged(Refusal)           // Both decoders refuse the frame, for this reason.
  | verdicts_differ            // Only one refuses it, or they give different reasons.
  | fields_differ(List<Text>)  // The names of the fields.

pub Rejection is Shown {
  fn text(self) -> Text {
    match self {
      :damaged(:bad_length) => "the frame has the wrong length"
      :damaged(:bad_checksum) => "the frame's checksum is wrong"
      :damaged(:bad_version) => "the frame's version is unknown"
      :damaged(:bad_fields) => "no gauge could have counted the frame's tips"
      :verdicts_differ =>
        "the old decoder disagrees about what, if anything, is wrong with the frame"
      :fields_differ(names) => "the old decoder disagrees about {names.join(", ")}"
    }
  }
}

spec fn is_same(new_frame: Frame, fields: Fields) -> Bool {
  new_frame.gauge == fields.gauge
    and new_frame.run == fields.run
    and new_frame.sent_at == fields.sent_at
    and new_frame.uptime == fields.uptime
    and new_frame.total == fields.total
    and new_frame.ages == fields.ages
}

fn differing_fields(new_frame: Frame, fields: Fields) -> List<Text> {
  claim result.is_empty() == is_same(new_frame, fields)

  var names = List<Text>()
  if new_frame.gauge != fields.gauge { names.push("gauge") }
  if new_frame.run != fields.run { names.push("run") }
  if new_frame.sent_at != fields.sent_at { names.push("sent_at") }
  if new_frame.uptime != fields.uptime { names.push("uptime") }
  if new_frame.total != fields.total { names.push("total") }
  if new_frame.ages != fields.ages { names.push("ages") }
  names
}

fn old_refusal(bytes: [u8]) -> Refusal? {
  _ = OldCodec.decode(bytes) catch refusal { return refusal }
  none
}

pub fn decode(bytes: [u8]) -> Frame {
  // A frame is only accepted if the old decoder read the same fields from the same bytes.
  claim if succeeds {
    last OldCodec.decode(bytes) returned fields and is_same(result, fields)
  }

  new_frame = frame.decode(bytes) catch refusal {
    if old_refusal(bytes) != refusal { fail Rejection.verdicts_differ }
    fail Rejection.damaged(refusal)
  }

  old_fields = OldCodec.decode(bytes) catch _ { fail Rejection.verdicts_differ }
  names = differing_fields(new_frame, old_fields)
  if not names.is_empty() { fail Rejection.fields_differ(names) }
  new_frame
}
