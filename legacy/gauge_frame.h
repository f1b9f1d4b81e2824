/* The rain gauges' radio frame. Numbers are big-endian.
 *
 *   offset  bits  field
 *    0       8    version, always 1
 *    1      16    gauge number
 *    3      16    run number, which goes up at each restart
 *    5      32    the gauge's clock, in seconds since 1970 UTC
 *    9      32    uptime, in seconds since this run began
 *   13       4    how many ages follow, 0 to 6
 *           12    tips in this run, wrapping from 4095 to 0
 *   15      16    each age: seconds since a tip, newest first
 *   last    16    CRC-16/CCITT-FALSE of all the bytes before it
 *
 * The bucket tips at most once a second, and not before the uptime is 1. A frame lists the last six
 * tips of its run, apart from any whose age no longer fits in 16 bits.
 */
#ifndef GAUGE_FRAME_H
#define GAUGE_FRAME_H

#include <stddef.h>
#include <stdint.h>

#define GF_VERSION 1
#define GF_MAX_AGES 6
#define GF_MAX_TOTAL 4095
#define GF_HEADER_SIZE 15
#define GF_CRC_SIZE 2
#define GF_MAX_SIZE (GF_HEADER_SIZE + 2 * GF_MAX_AGES + GF_CRC_SIZE)

struct gf_frame {
  uint16_t gauge;
  uint16_t run;
  uint32_t sent_at;
  uint32_t uptime;
  uint16_t total;
  uint8_t age_count;
  uint16_t ages[GF_MAX_AGES];
};

enum gf_status {
  GF_OK,
  GF_BAD_LENGTH,
  GF_BAD_CHECKSUM,
  GF_BAD_VERSION,
  GF_BAD_FIELDS /* No gauge could have counted these tips. */
};

/* Writes the frame to out, and its length to *size. */
enum gf_status gf_encode(const struct gf_frame *frame, uint8_t out[GF_MAX_SIZE], size_t *size);

/* Reads one whole frame. *frame only has a meaning if the result is GF_OK. */
enum gf_status gf_decode(const uint8_t *bytes, size_t size, struct gf_frame *frame);

#endif
