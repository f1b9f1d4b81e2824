// Writes the command's output as CSV. No cell can hold a comma or a quote.

import time
import ./alert { Alert }
import ./frame { Frame, tenths_of_mm_per_tip }
import ./interval { Notes }
import ./limit { Limit }
import ./report { Row }

pub fn timestamp(seconds: Int) -> Text {
  time.Timestamp.of(Moment.from_seconds(seconds)).format_fixed(0)
}

pub const frames_header = "gauge,run,sent_at,uptime,total,ages\n"

pub fn frame_line(frame: Frame) -> Text {
  ages = frame.ages.map(age => "{age}").join(" ")
  "{frame.gauge},{frame.run},{timestamp(frame.sent_at)},{frame.uptime},{frame.total},{ages}\n"
}

pub const rain_header = "gauge,kind,from,to,status,tips,rain_mm,notes\n"

// An unknown amount is left blank, since a 0 would read as dry.
pub fn rain_line(gauge: u16, row: Row) -> Text {
  rainfall = row.rainfall
  status = rainfall.status()
  span = "{timestamp(rainfall.from)},{timestamp(rainfall.to)}"
  amount = if status is :unknown { "," } else { "{rainfall.tips},{millimeters(rainfall.tips)}" }
  "{gauge},{row.kind.name},{span},{status.name},{amount},{note_words(rainfall.notes)}\n"
}

pub const alert_header =
  "gauge,name,minutes,limit_mm,verdict,least_mm,most_mm,peak_end,reached_at,silent_seconds,notes\n"

pub fn alert_line(flood: Limit, found: Alert) -> Text {
  asked = "{flood.gauge},{flood.name},{flood.minutes},{one_decimal(flood.tenths)}"
  amounts = "{found.least.map(millimeters) else ""},{found.most.map(millimeters) else ""}"
  times = "{found.peak_end.map(timestamp) else ""},{found.reached_at.map(timestamp) else ""}"
  doubts = "{found.silent_seconds},{note_words(found.notes)}"
  "{asked},{found.verdict.name},{amounts},{times},{doubts}\n"
}

fn millimeters(tips: Int) -> Text { one_decimal(tips * tenths_of_mm_per_tip) }

fn one_decimal(tenths: Int) -> Text { "{tenths / 10}.{tenths % 10}" }

fn note_words(notes: Notes) -> Text {
  var words = List<Str>()
  if notes.silence { words.push("silence") }
  if notes.restart { words.push("restart") }
  if notes.gap { words.push("gap") }
  if notes.possible_wrap { words.push("possible_wrap") }
  words.join(" ")
}
