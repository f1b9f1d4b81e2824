// Reads the files of frames and of limits, and reports each line that can't be used.
import cli
import codec
import io
import ./crosscheck
import ./frame { Frame }
import ./limit { Limit }

// Passes on each line that isn't blank or a comment, trimmed and with its number. A line ends in
// LF, CR LF or CR, and `each_line` only knows the first two.
fn each_entry(take reader: io.Reader, handle: fn(Int, [u8])) {
  var line_number = 0
  reader.each_line(lines => {
    for line in lines.split('\r') {
      line_number += 1
      entry = line.trim()
      if not (entry.is_empty() or entry.starts_with("#")) { handle(line_number, entry) }
    }
  })
}

fn report_line(source: Str, line_number: Int, reason: Str) {
  io.print_error("wadi: {source}:{line_number}: {reason}")
}

// The frames that passed their checks, in the order in which they were saved.
pub data Archive { frames: List<Frame> = [], has_rejections: Bool = false }

fn Archive.reject(edit self, source: Str, line_number: Int, reason: Str) {
  report_line(source, line_number, reason)
  @has_rejections = true
}

fn Archive.add_line(edit self, source: Str, line_number: Int, hex: [u8]) {
  bytes = codec.from_hex(hex) else return @reject(source, line_number, "the line isn't hex")
  frame = crosscheck.decode(bytes) catch rejection {
    return @reject(source, line_number, rejection.text())
  }

  @frames.push(frame)
}

fn Archive.read(edit self, source: Str, take reader: io.Reader) {
  each_entry(reader, (line_number, hex) => @add_line(source, line_number, hex))
}

// With no files, reads standard input.
pub fn read_archive(files: [cli.File]) -> Archive {
  var archive = Archive {}
  if files.is_empty() { archive.read("stdin", io.stdin()) }
  for file in files { archive.read(file.text(), io.reader(file.path())) }
  archive
}

// Returns none if the file has a bad line or no limits, once that's been reported.
pub fn read_limits(file: cli.File) -> List<Limit>? {
  var limits = List<Limit>(), is_header = true, has_bad_line = false
  each_entry(io.reader(file.path()), (line_number, line) => {
    {
      if is_header { limit.check_header(line) } else { limits.push(limit.parse(line)) }
    } catch problem {
      report_line(file.text(), line_number, problem.message)
      has_bad_line = true
    }

    is_header = false
  })

  if has_bad_line { return none }
  if limits.is_empty() {
    io.print_error("wadi: {file.text()}: the file has no limits")
    return none
  }

  limits
}
