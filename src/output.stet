// Writes the command's output as CSV. No cell can hold a comma or a quote.

import time
import ./frame { Frame, tenths_of_mm_per_tip }
import ./interval { Notes }
import ./report { Row }

pub fn timestamp(seconds: Int) -> Text {
  time.Timestamp.of(Moment.from_seconds(seconds)).format_fixed(0)
}

pub const frames_header = "gauge,run,sent_at,uptime,total,ages\n"

pub fn frame_line(heard: Frame) -> Text {
  ages = heard.ages.map(age => "{age}").join(" ")
  "{heard.gauge},{heard.run},{timestamp(heard.sent_at)},{heard.uptime},{heard.total},{ages}\n"
}

pub const rain_header = "gauge,kind,from,to,status,tips,rain_mm,notes\n"

// An unknown amount is left blank, since a 0 would read as dry.
pub fn rain_line(gauge: u16, row: Row) -> Text {
  rainfall = row.rainfall
  status = rainfall.status()
  span = "{timestamp(rainfall.from)},{timestamp(rainfall.to)}"
  amount = if status is :unknown { "," } else { "{rainfall.tips},{millimeters(rainfall.tips)}" }
  "{gauge},{row.kind.name},{span},{status.name},{amount},{note_words(rainfall.notes)}\n"
}

fn millimeters(tips: Int) -> Text {
  tenths = tips * tenths_of_mm_per_tip
  "{tenths / 10}.{tenths % 10}"
}

fn note_words(notes: Notes) -> Text {
  var words = List<Str>()
  if notes.silence { words.push("silence") }
  if notes.restart { words.push("restart") }
  if notes.gap { words.push("gap") }
  if notes.possible_wrap { words.push("possible_wrap") }
  words.join(" ")
}
