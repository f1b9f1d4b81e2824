// Writes the command's output as CSV. No cell can hold a comma or a quote.

import time
import ./frame { Frame }

pub fn timestamp(seconds: Int) -> Text {
  time.Timestamp.of(Moment.from_seconds(seconds)).format_fixed(0)
}

pub const frames_header = "gauge,run,sent_at,uptime,total,ages\n"

pub fn frame_line(heard: Frame) -> Text {
  ages = heard.ages.map(age => "{age}").join(" ")
  "{heard.gauge},{heard.run},{timestamp(heard.sent_at)},{heard.uptime},{heard.total},{ages}\n"
}
