#include "gauge_frame.h"

static uint16_t crc16(const uint8_t *bytes, size_t size) {
  uint16_t crc = 0xffff;
  size_t i;
  int bit;

  for (i = 0; i < size; i++) {
    crc ^= (uint16_t)(bytes[i] << 8);
    for (bit = 0; bit < 8; bit++) crc = (uint16_t)(crc & 0x8000 ? (crc << 1) ^ 0x1021 : crc << 1);
  }
  return crc;
}

static uint16_t get16(const uint8_t *at) { return (uint16_t)(at[0] << 8 | at[1]); }

static uint32_t get32(const uint8_t *at) { return (uint32_t)get16(at) << 16 | get16(at + 2); }

static uint8_t *put16(uint8_t *at, uint16_t value) {
  at[0] = (uint8_t)(value >> 8);
  at[1] = (uint8_t)value;
  return at + 2;
}

static uint8_t *put32(uint8_t *at, uint32_t value) {
  return put16(put16(at, (uint16_t)(value >> 16)), (uint16_t)value);
}

static int is_possible(const struct gf_frame *frame) {
  int i;

  if (frame->age_count > GF_MAX_AGES) return 0;
  if (frame->total > GF_MAX_TOTAL || frame->total > frame->uptime) return 0;
  for (i = 0; i < frame->age_count; i++) {
    if (frame->ages[i] >= frame->uptime) return 0;
    if (i > 0 && frame->ages[i] <= frame->ages[i - 1]) return 0;
  }
  return 1;
}

enum gf_status gf_encode(const struct gf_frame *frame, uint8_t out[GF_MAX_SIZE], size_t *size) {
  uint8_t *at = out;
  int i;

  if (!is_possible(frame)) return GF_BAD_FIELDS;

  *at++ = GF_VERSION;
  at = put16(at, frame->gauge);
  at = put16(at, frame->run);
  at = put32(at, frame->sent_at);
  at = put32(at, frame->uptime);
  at = put16(at, (uint16_t)(frame->age_count << 12 | frame->total));
  for (i = 0; i < frame->age_count; i++) at = put16(at, frame->ages[i]);
  at = put16(at, crc16(out, (size_t)(at - out)));
  *size = (size_t)(at - out);
  return GF_OK;
}

enum gf_status gf_decode(const uint8_t *bytes, size_t size, struct gf_frame *frame) {
  size_t body_size;
  int i;

  if (size < GF_HEADER_SIZE + GF_CRC_SIZE || size > GF_MAX_SIZE) return GF_BAD_LENGTH;
  body_size = size - GF_CRC_SIZE;
  if (crc16(bytes, body_size) != get16(bytes + body_size)) return GF_BAD_CHECKSUM;
  if (bytes[0] != GF_VERSION) return GF_BAD_VERSION;

  frame->gauge = get16(bytes + 1);
  frame->run = get16(bytes + 3);
  frame->sent_at = get32(bytes + 5);
  frame->uptime = get32(bytes + 9);
  frame->age_count = bytes[13] >> 4;
  frame->total = get16(bytes + 13) & GF_MAX_TOTAL;

  /* The size is at most GF_MAX_SIZE, so this also keeps the ages inside their array. */
  if (body_size != GF_HEADER_SIZE + 2u * frame->age_count) return GF_BAD_LENGTH;
  for (i = 0; i < frame->age_count; i++) frame->ages[i] = get16(bytes + GF_HEADER_SIZE + 2 * i);
  return is_possible(frame) ? GF_OK : GF_BAD_FIELDS;
}
