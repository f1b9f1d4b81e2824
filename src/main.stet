// The wadi tool. Each command has one function, which reads its input, prints its table and chooses
// the exit code.
import cli
import io
import time
import ./alert
import ./frame { Frame }
import ./input { Archive }
import ./interval { Minutes }
import ./limit { Limit }
import ./output
import ./period { period_for }
import ./report
import ./timeline { Timeline, are_by_gauge, rebuild }
import ./wet

// Reads rain gauges' saved radio frames, one to a line in hex. With no files, reads standard input.
data Options { command: Command }

type Command =
  | rain(files: List<cli.File>, RainOptions)    // report rainfall by interval
  | alert(files: List<cli.File>, AlertOptions)  // say whether each gauge reached its flood limit
  | decode(files: List<cli.File>)               // list each frame's fields

data RainOptions {
  minutes: Minutes = 60,  // the length of an interval
  from: ClockTime?,       // start here, as in 2026-10-12T00:00:00+04:00
  to: ClockTime?,         // end here
  wet: Bool,              // list only rain, and time that can't be called dry
}
  where if from is some(a) and to is some(b) { seconds(a) < seconds(b) },
    "--from must be before --to"

data AlertOptions {
  limits: cli.File,  // a CSV of gauge,name,minutes,limit_mm
  from: ClockTime,   // when the first window ends, as in 2026-10-12T00:00:00+04:00
  to: ClockTime,     // when the last window ends
} where seconds(from) <= seconds(to), "--from can't be after --to"

type ClockTime = time.Timestamp where is_clock_time(it), "must be a whole second from 1970 to 2106"

Options is cli.Cli { command as "COMMAND" }

RainOptions is cli.Cli {
  minutes as "--minutes N", from as "--from TIME", to as "--to TIME", wet as "--wet"
}

AlertOptions is cli.Cli {
  limits as "--limits FILE", from as "--from TIME", to as "--to TIME"
}

fn seconds(at: time.Timestamp) -> Int { at.to_parts().0 }

// Whether a gauge's clock could show this time.
fn is_clock_time(at: time.Timestamp) -> Bool {
  u32.of(seconds(at)) is not none and at.to_parts().1 == 0
}

// Something was left out and reported, but the table was printed.
const exit_left_out: u8 = 1

// The input couldn't be used, so nothing was printed.
const exit_no_table: u8 = 2

const exit_output_lost: u8 = 3

fn main() -> u8 {
  options = cli.read<Options>("wadi", reject_repeats: true) catch e { return cli.report(e) }
  match options.command {
    :rain(files, rain_options) => rain_command(files, rain_options)
    :alert(files, alert_options) => alert_command(files, alert_options)
    :decode(files) => decode_command(files)
  }
}

fn rain_command(files: [cli.File], options: RainOptions) -> u8 {
  archive = input.read_archive(files) catch e { return report_unreadable(e) }

  // A short table with no rows would say that every gauge was dry.
  if options.wet and archive.frames.is_empty() {
    return io.report(exit_no_table, "wadi: no readable frames")
  }

  (timelines, used_all) = rebuild_and_report(archive)
  print_rain(timelines, options) catch e { return report_lost_output(e) }
  if used_all { 0 } else { exit_left_out }
}

fn print_rain(timelines: [Timeline], options: RainOptions) {
  from = options.from.map(at => seconds(at))
  to = options.to.map(at => seconds(at))
  io.with_stdout(add => {
    add(output.rain_header)
    period = period_for(timelines, options.minutes * 60, from, to) else return
    for timeline in timelines {
      rows = if options.wet { wet.rows(timeline, period) } else { report.rows(timeline, period) }

      for row in rows { add(output.rain_line(timeline.gauge, row)) }
    }
  })
}

// The limits come first, so that a mistake in them is reported before any frame is read.
fn alert_command(files: [cli.File], options: AlertOptions) -> u8 {
  sound_limits = input.read_limits(options.limits) catch e { return report_unreadable(e) }
  limits = sound_limits else return exit_no_table
  archive = input.read_archive(files) catch e { return report_unreadable(e) }
  (timelines, used_all) = rebuild_and_report(archive)
  report_unwatched(timelines, limits)
  print_alerts(timelines, limits, options) catch e { return report_lost_output(e) }
  if used_all { 0 } else { exit_left_out }
}

fn report_unwatched(timelines: [Timeline], limits: [Limit]) {
  watched = Set.of(limits.map(flood => flood.gauge))
  for timeline in timelines {
    if not watched.has(timeline.gauge) {
      io.print_error("wadi: gauge {timeline.gauge} has no limit")
    }
  }
}

fn print_alerts(timelines: [Timeline], limits: [Limit], options: AlertOptions) {
  proved require are_by_gauge(timelines)

  io.with_stdout(add => {
    add(output.alert_header)
    for flood in limits {
      found = alert.check(timelines, flood, seconds(options.from), seconds(options.to))
      add(output.alert_line(flood, found))
    }
  })
}

fn decode_command(files: [cli.File]) -> u8 {
  archive = input.read_archive(files) catch e { return report_unreadable(e) }
  print_frames(archive.frames) catch e { return report_lost_output(e) }
  if archive.has_rejections { exit_left_out } else { 0 }
}

fn print_frames(frames: [Frame]) {
  io.with_stdout(add => {
    add(output.frames_header)
    for frame in frames { add(output.frame_line(frame)) }
  })
}

// Returns the gauges' timelines, and whether all of the archive was used.
fn rebuild_and_report(take archive: Archive) -> (List<Timeline>, Bool) {
  claim are_by_gauge(result.0)

  timelines = rebuild(take archive.frames)
  for timeline in timelines { report_contradictions(timeline) }
  used_all =
    not archive.has_rejections and timelines.all(timeline => timeline.contradictions.is_empty())
  (timelines, used_all)
}

fn report_contradictions(timeline: Timeline) {
  for each in timeline.contradictions {
    which = "gauge {timeline.gauge}, run {each.run}, frame of {output.timestamp(each.sent_at)}"
    io.print_error("wadi: {which}: {each.conflict.message}")
  }
}

fn report_unreadable(error: io.Error) -> u8 { io.report(exit_no_table, "wadi: {error}") }

fn report_lost_output(error: io.Error) -> u8 {
  io.report(exit_output_lost, "wadi: the output is incomplete: {error}")
}
