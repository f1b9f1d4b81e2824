// Decides when each of a gauge's frames was sent, from what their clocks say.
must only panic explicitly

import ./frame { Frame }
import ./stretch { Contradiction, contradiction }

const earliest_set_start = 1_262_304_000  // 2010-01-01T00:00:00Z

pub data Dated {
  frames: List<Frame>,  // Those that have a date, in order.
  unset: List<Frame>,   // The others, as they were sent.
}

fn has_set_clock(heard: Frame) -> Bool { heard.started_at() >= earliest_set_start }

// `saved` is one gauge's frames, in order.
pub fn date(saved: [Frame], edit contradictions: List<Contradiction>) -> Dated {
  for run in saved.chunks_by(heard => Int(heard.run)) {
    if not run.any(has_set_clock) { contradictions.push(contradiction(run[0], :clock_unset)) }
  }

  Dated {
    frames: saved.filter(has_set_clock),
    unset: saved.filter(heard => not has_set_clock(heard)),
  }
}
