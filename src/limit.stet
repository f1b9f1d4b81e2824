// A gauge's flood limit, and the lines of the file that lists them.
must only panic explicitly

import ./interval { Minutes }

pub type Tenths = Int where 1 <= it <= 99_999  // Of a millimeter.

// Did this much rain fall in any window of this many minutes?
pub data Limit { gauge: u16, name: Text, minutes: Minutes, tenths: Tenths }

pub table Problem | message: Str {
  bad_header      | "the header must be gauge,name,minutes,limit_mm"
  not_utf8        | "the line isn't UTF-8"
  wrong_fields    | "a limit has four fields: gauge,name,minutes,limit_mm"
  bad_gauge       | "the gauge must be a number from 0 to 65535"
  bad_name        | "a name can't have a double quote"
  bad_minutes     | "the minutes must be a whole number from 1 to 527040"
  bad_amount      | "the limit must be from 0.1 to 9999.9, with at most one decimal place"
}

fn fields_of(line: [u8]) -> List<Str> {
  text = line.utf8() else fail Problem.not_utf8
  text.split(',').map(field => field.trim())
}

pub fn check_header(line: [u8]) {
  if fields_of(line) is not ["gauge", "name", "minutes", "limit_mm"] { fail Problem.bad_header }
}

pub fn parse(line: [u8]) -> Limit {
  [gauge, name, minutes, amount] = fields_of(line) else fail Problem.wrong_fields
  if name.has('"') { fail Problem.bad_name }
  Limit {
    gauge: parse_gauge(gauge) else fail Problem.bad_gauge,
    name,
    minutes: parse_minutes(minutes) else fail Problem.bad_minutes,
    tenths: parse_tenths(amount) else fail Problem.bad_amount,
  }
}

fn parse_gauge(text: Str) -> u16? { u16.of(try text.parse_digits(10)) }

fn parse_minutes(text: Str) -> Minutes? { Minutes.of(try text.parse_digits(10)) }

fn parse_tenths(text: Str) -> Tenths? {
  (whole, fraction) = text.cut('.')
  tenth = fraction else "0"
  if whole.is_empty() or tenth.size != 1 { return none }
  Tenths.of(try "{whole}{tenth}".parse_digits(10))
}
