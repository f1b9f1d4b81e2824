// What the tests of the commands share.
import codec
import server/scenarios { CommandResult, run_command }
import /src/frame { Frame }
import /src/old_codec { Fields, OldCodec }

pub const decode_header = "gauge,run,sent_at,uptime,total,ages\n"
pub const rain_header = "gauge,kind,from,to,status,tips,rain_mm,notes\n"
pub const limits_header = "gauge,name,minutes,limit_mm\n"

pub const alert_header =
  "gauge,name,minutes,limit_mm,verdict,least_mm,most_mm,peak_end,reached_at,silent_seconds,notes\n"

pub const one_hour = "--from 2026-10-12T01:00:00Z --to 2026-10-12T02:00:00Z"

// The frame that's in the file "in" when a test begins. Gauge 7 sent it at 04:00, a day into run 3,
// with a total of 4,095 and tips at 03:55 and 04:00.
pub const sample = "01000700036acc5b40000151802fff0000012cb64f"

// The frames as a receiver would save them, written by the old encoder.
pub fn saved(frames: [Frame]) -> Text {
  frames
    .map(frame => {
      Frame { gauge, run, sent_at, uptime, total, ages } = frame
      codec.hex(OldCodec.encode(Fields {
        gauge,
        run,
        sent_at: u32(sent_at),
        uptime,
        total: u16(total),
        ages,
      }))
    })
    .join("\n")
}

// A frame's line, with zeros in place of its checksum.
pub fn with_bad_checksum(frame: Frame) -> Text {
  line = saved([frame])
  "{line[..line.size - 4]}0000"
}

// Runs alert with these lines after the limits file's header, between two hours of 2026-10-12.
pub fn run_alert(limits: Str, from: Int, to: Int, input: Str) -> CommandResult {
  scenarios.write_file("limits.csv", "{limits_header}{limits}")
  period = "--from 2026-10-12T{from.zero_pad(2)}:00:00Z --to 2026-10-12T{to.zero_pad(2)}:00:00Z"
  run_command("alert --limits limits.csv {period}", input: input)
}

pub table Line | content: Str {
  sound        | sample
  damaged      | "static"
  comment      | "# Wadi Aday"
  blank        | ""
}

pub table LineEnd | characters: Str {
  lf              | "\n"
  cr_lf           | "\r\n"
  cr              | "\r"
}
