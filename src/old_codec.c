// Connects old_codec.stet to the older C code, which knows nothing of Stet.
// files: legacy
// cc: -Ilegacy legacy/gauge_frame.c
#include <stdlib.h>
#include "gauge_frame.h"
#include "stet.h"

static StetOutcome refuse(enum gf_status status) {
  switch (status) {
    case GF_BAD_LENGTH: return fail_with_Refusal(Refusal_bad_length);
    case GF_BAD_CHECKSUM: return fail_with_Refusal(Refusal_bad_checksum);
    case GF_BAD_VERSION: return fail_with_Refusal(Refusal_bad_version);
    case GF_BAD_FIELDS: return fail_with_Refusal(Refusal_bad_fields);
    case GF_OK: break;
  }
  abort();
}

static StetOutcome old_codec_encode(Fields fields, StetOutcome ok(Bytes result)) {
  if (fields.ages.size > GF_MAX_AGES) return refuse(GF_BAD_FIELDS);
  struct gf_frame frame = {
    .gauge = fields.gauge, .run = fields.run, .sent_at = fields.sent_at, .uptime = fields.uptime,
    .total = fields.total, .age_count = (uint8_t)fields.ages.size,
  };
  for (size_t i = 0; i < fields.ages.size; i++) frame.ages[i] = fields.ages.data[i];

  uint8_t out[GF_MAX_SIZE];
  size_t size;
  enum gf_status status = gf_encode(&frame, out, &size);
  return status == GF_OK ? ok(stet_bytes(out, size)) : refuse(status);
}

static StetOutcome old_codec_decode(Bytes bytes, StetOutcome ok(Fields result)) {
  struct gf_frame frame;
  enum gf_status status = gf_decode(bytes.data, bytes.size, &frame);
  if (status != GF_OK) return refuse(status);

  Fields fields = {
    .gauge = frame.gauge, .run = frame.run, .sent_at = frame.sent_at, .uptime = frame.uptime,
    .total = frame.total,
  };
  stet_append(&fields.ages, frame.ages, frame.age_count);
  return ok(fields);
}
