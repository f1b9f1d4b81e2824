import ./interval { Rainfall }

test "a line has every note, and no amount that could be read as dry unless it is" (
  notes: Notes,
  has_tips: Bool,
) {
  rainfall = Rainfall { from: 0, to: 60, tips: if has_tips { 57 } else { 0 }, notes }
  cells = rain_line(7, Row { kind: :interval, rainfall }).trim_end()
  is_certain = not (notes.silence or notes.gap or notes.possible_wrap)
  amount = match (has_tips, is_certain) {
    (true, true) => "measured,57,11.4"
    (true, false) => "at_least,57,11.4"
    (false, true) => "dry,0,0.0"
    (false, false) => "unknown,,"
  }

  words = cells.strip_prefix("7,interval,1970-01-01T00:00:00Z,1970-01-01T00:01:00Z,{amount},")
    else panic("the line is {cells}")
  expect notes == Notes {
    silence: words.words().has("silence"),
    restart: words.words().has("restart"),
    gap: words.words().has("gap"),
    possible_wrap: words.words().has("possible_wrap"),
  }
}
