// What's reported when a gauge's frames can't all be right. Dating, runs, stretches and timelines
// each find some of these.
must only panic explicitly

import ./frame { Frame, Time }

// The ways that a frame can contradict others from its gauge.
pub table Conflict | message: Str {
  clock_moved      | "its clock doesn't fit its uptime, so its run is left out"
  clock_unset      | "its clock was never set, so its run is left out"
  ends_unset       | "its clock is unset and no set one follows, so the rest of its run is left out"
  history_differs  | "its history doesn't fit the frame before"
  total_differs    | "its total doesn't fit its history"
  rain_in_doubt    | "its rain rests on a frame that another contradicts"
  tip_missing      | "it leaves out a tip that another frame lists"
  has_rival        | "a different frame has the same run and uptime"
  overlaps         | "its clock overlaps another run, so its run is left out"
  out_of_order     | "its clock doesn't fit the order of the runs, so its run is left out"
}

// The time leading up to this frame is left unknown, or more of its run if the clock is at fault.
pub data Contradiction { run: u16, sent_at: Time, conflict: Conflict }

// Blames this frame.
pub fn Contradiction.of(frame: Frame, conflict: Conflict) -> Contradiction {
  Contradiction { run: frame.run, sent_at: frame.sent_at, conflict }
}
