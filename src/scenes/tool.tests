// What the tests of the commands share.
import codec
import server/scenarios { CommandResult, run_command }
import /src/frame { Frame }
import /src/old_codec { Fields, OldCodec }
import /src/simulated { Gauge }

pub const decode_header = "gauge,run,sent_at,uptime,total,ages\n"
pub const rain_header = "gauge,kind,from,to,status,tips,rain_mm,notes\n"
pub const limits_header = "gauge,name,minutes,limit_mm\n"

pub const alert_header =
  "gauge,name,minutes,limit_mm,verdict,least_mm,most_mm,peak_end,reached_at,silent_seconds,notes\n"

pub const one_hour = "--from 2026-10-12T01:00:00Z --to 2026-10-12T02:00:00Z"

// The one frame that's in the file "in" when a test begins.
pub const sample = "01000700036acc5b40000151802fff0000012cb64f"

// The frames as a receiver would save them, written by the old encoder.
pub fn saved(frames: [Frame]) -> Text {
  frames
    .map(heard => {
      Frame { gauge, run, sent_at, uptime, total, ages } = heard
      codec.hex(OldCodec.encode(Fields {
        gauge,
        run,
        sent_at: u32(sent_at),
        uptime,
        total: u16(total),
        ages,
      }))
    })
    .join("\n")
}

// Runs alert with these lines after the limits file's header, between two hours of 2026-10-12.
pub fn run_alert(limits: Str, from: Int, to: Int, input: Str) -> CommandResult {
  scenarios.write_file("limits.csv", "{limits_header}{limits}")
  period = "--from 2026-10-12T{from.zero_pad(2)}:00:00Z --to 2026-10-12T{to.zero_pad(2)}:00:00Z"
  run_command("alert --limits limits.csv {period}", input: input)
}

pub table Line | content: Str {
  sound        | sample
  damaged      | "static"
  comment      | "# Wadi Aday"
  blank        | ""
}

pub table LineEnd | characters: Str {
  lf              | "\n"
  cr_lf           | "\r\n"
  cr              | "\r"
}

// A dry hour, a shower, a burst whose frames are lost, and an hour without power.
pub fn stormy_night() -> List<Frame> {
  var gauge = Gauge {}, sent = List<Frame>()
  gauge.wait(3600)
  gauge.rain(3, 1200)
  sent.push(gauge.send())
  gauge.rain(60, 90)
  sent.push(gauge.send())
  gauge.wait(3600)
  gauge.restart()
  gauge.wait(5400)
  sent.push(gauge.send())
  sent
}

// One day's frames, of 00:15 and 04:00, from runs that began a month before. Gauge 7 had 60 mm long
// ago, gauge 8 had it by 23:00 the night before, and gauge 9's total is still zero.
pub const dry_morning = """
  01000700016acc268400279084012c71f5
  01000700016acc5b400027c540012c1307
  01000800016acc268400279084612c1194119e11a811b211bc11c6e448
  01000800016acc5b400027c540612c4650465a4664466e46784682560f
  01000900016acc2684002790840000231b
  01000900016acc5b400027c540000041e9
  """
