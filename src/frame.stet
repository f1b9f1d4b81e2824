// A gauge's radio frame, and the new decoder. legacy/gauge_frame.h describes the layout.
must only panic explicitly

part proofs/frame

import crc
import ./old_codec { Refusal }

pub const counter_turn = 4096  // The total wraps to 0 when it reaches this.
pub const max_ages = 6
pub const max_age = 65_535
pub const tenths_of_mm_per_tip = 2

const version = 1
const header_size = 15
const checksum_size = 2
const ccitt = crc.HighCrc.of(0x1021, 16)

pub type Total = Int where 0 <= it < counter_turn

// Seconds since 1970.
pub type Time = Int where 0 <= it < 1 << 32

// Seconds since each of the last few tips, newest first.
pub type Ages = List<u16> where it.size <= max_ages and is_rising(it)

// Frames sort by these fields in turn, which is the order that they were sent in within each run,
// whatever happened to the clock.
pub data Frame {
  gauge: u16,
  run: u16,  // This goes up at each restart.
  uptime: u32,
  sent_at: Time,  // The gauge's clock as it's decoded, and then the time that dating gives it.
  total: Total,
  ages: Ages,
}

pub Frame is Ordered

pub spec fn are_one_run(a: Frame, b: Frame) -> Bool { a.gauge == b.gauge and a.run == b.run }

pub spec fn are_sorted(frames: [Frame]) -> Bool {
  every j in 0..frames.size {
    every i in 0..j { is_sent_by(frames[i], frames[j]) }
  }
}

spec fn is_sent_by(a: Frame, b: Frame) -> Bool {
  a.gauge < b.gauge
    or (a.gauge == b.gauge and (a.run < b.run or (a.run == b.run and a.uptime <= b.uptime)))
}

pub fn distinct_in_order(take frames: List<Frame>) -> List<Frame> {
  claim result.strictly_sorted((x, y) => x < y)
  claim every frame in result { frames.has(frame) }, every frame in frames { result.has(frame) }

  var sorted = frames
  sorted.sort()
  prove every i in 1..sorted.size { sorted[i - 1] <= sorted[i] }
  sorted.dedup()
  proof rising_is_sorted(sorted)
  sorted
}

fn is_rising(ages: [u16]) -> Bool {
  every i in 1..ages.size { ages[i - 1] < ages[i] }
}

// When this frame's run began, going by `sent_at`.
pub fn Frame.started_at(self) -> Int {
  claim result + @uptime == @sent_at

  @sent_at - Int(@uptime)
}

// When each tip that this frame lists fell, going by `sent_at`.
pub fn Frame.tip_times(self) -> List<Int> { @ages.map(age => @sent_at - age) }

// Refuses a frame for the same reasons as the old decoder, in the same order.
pub fn decode(bytes: [u8]) -> Frame {
  claim never panics

  body_size = bytes.size - checksum_size
  if not (header_size <= body_size <= header_size + 2 * max_ages) { fail Refusal.bad_length }
  if ccitt.update_raw(0xffff, bytes[..body_size]) != u16_at(bytes, body_size) {
    fail Refusal.bad_checksum
  }

  if bytes[0] != version { fail Refusal.bad_version }

  count_and_total = Int(u16_at(bytes, 13))
  age_count = count_and_total / counter_turn
  total = count_and_total % counter_turn
  if body_size != header_size + 2 * age_count { fail Refusal.bad_length }

  ages = List.filled_by(age_count, i => u16_at(bytes, header_size + 2 * i))
  uptime = u32_at(bytes, 9)
  if not is_rising(ages) or total > uptime or ages.any(age => age >= uptime) {
    fail Refusal.bad_fields
  }

  Frame {
    gauge: u16_at(bytes, 1),
    run: u16_at(bytes, 3),
    sent_at: u32_at(bytes, 5),
    uptime,
    total,
    ages,
  }
}

fn u16_at(bytes: [u8], at: Size) -> u16 {
  require at + 2 <= bytes.size

  bytes.be16(at) else panic("the size was checked")
}

fn u32_at(bytes: [u8], at: Size) -> u32 {
  require at + 4 <= bytes.size

  bytes.be32(at) else panic("the size was checked")
}
