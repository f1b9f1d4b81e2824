// The wadi command: reads the saved frames, prints a table, and chooses the exit code.
import cli
import codec
import io
import ./crosscheck
import ./frame { Frame }
import ./output

// Reads rain gauges' saved radio frames, one to a line in hex. With no FILE, reads standard input.
data Options { command: Command }

type Command =
  | decode(files: List<cli.File>)  // list each frame's fields

Options is cli.Cli { command as "COMMAND" }

// Something was left out and reported, but the table was printed.
const exit_left_out: u8 = 1
const exit_unreadable: u8 = 2
const exit_output_lost: u8 = 3

// The frames that passed their checks, in the order in which they were saved.
type Archive { frames: List<Frame> = [], has_rejections: Bool = false }

fn Archive.reject(edit self, source: Str, line_number: Int, reason: Str) {
  io.print_error("wadi: {source}:{line_number}: {reason}")
  @has_rejections = true
}

fn Archive.read(edit self, source: Str, take reader: io.Reader) {
  var line_number = 0
  reader.each_line(line => {
    line_number += 1
    hex = line.trim()
    if hex.is_empty() or hex.starts_with("#") { return }
    bytes = codec.from_hex(hex) else return @reject(source, line_number, "the line isn't hex")
    heard = crosscheck.decode(bytes) catch rejection {
      return @reject(source, line_number, rejection.text())
    }

    @frames.push(heard)
  })
}

fn read_archive(files: [cli.File]) -> Archive {
  var archive = Archive {}
  if files.is_empty() { archive.read("stdin", io.stdin()) }
  for file in files { archive.read(file.text(), io.reader(file.path())) }
  archive
}

fn print_frames(frames: [Frame]) {
  io.with_stdout(add => {
    add(output.frames_header)
    for heard in frames { add(output.frame_line(heard)) }
  })
}

fn main() -> u8 {
  options = cli.read<Options>("wadi") catch e { return cli.report(e) }
  :decode(files) = options.command
  archive = read_archive(files) catch e { return io.report(exit_unreadable, "wadi: {e}") }
  print_frames(archive.frames) catch e {
    return io.report(exit_output_lost, "wadi: the output is incomplete: {e}")
  }

  if archive.has_rejections { exit_left_out } else { 0 }
}
