// A slow, plain version of a gauge's timeline, written from the rules in NOTES.md. It compares
// every frame with every other, and shares no code with the real one.
import ./contradiction { Conflict }
import ./frame { Frame }

pub data Piece {
  run: u16,
  from: Int,
  to: Int,
  open_to: Int,
  starts_run: Bool,
  tip_times: List<Int>,
  untimed_tips: Int,
  may_hide_wrap: Bool,
}

// A frame's run and clock, and what's wrong with it.
pub data Complaint { run: u16, sent_at: Int, conflict: Conflict }

pub data PlainTimeline {
  frames: List<Frame>,
  pieces: List<Piece> = [],
  complaints: List<Complaint> = [],
}

fn PlainTimeline.complain(edit self, frame: Frame, conflict: Conflict) {
  @complaints.push(Complaint { run: frame.run, sent_at: frame.sent_at, conflict })
}

fn began(frame: Frame) -> Int { frame.sent_at - Int(frame.uptime) }

fn listed(frame: Frame) -> List<Int> { frame.ages.map(age => frame.sent_at - age) }

// Tips that a frame doesn't list have to be older than the sixth, or too old for 16 bits.
fn last_unlisted(frame: Frame) -> Int {
  if frame.ages.size == 6 { listed(frame)[5] - 1 } else { frame.sent_at - 65_536 }
}

fn confirms(frame: Frame, piece: Piece) -> Bool {
  last_unlisted(frame) <= piece.from
    and listed(frame).filter(at => piece.from < at <= piece.to) == piece.tip_times
}

fn join(earlier: Frame, later: Frame) -> Piece {
  now = later.sent_at
  tip_times = listed(later).filter(at => at > earlier.sent_at)
  known = (tip_times + listed(earlier)).filter(at => now - at < 65_536)
  if listed(later) != known.first_items(6) { fail Conflict.history_differs }

  var counts = List<Int>()
  for turns in 0..4 {
    untimed = turns * 4096 + later.total - earlier.total - tip_times.size
    if 0 <= untimed <= max(last_unlisted(later) - earlier.sent_at, 0) { counts.push(untimed) }
  }

  Piece {
    run: later.run,
    from: earlier.sent_at,
    to: now,
    open_to: max(last_unlisted(later), earlier.sent_at),
    starts_run: earlier.uptime == 0,
    tip_times,
    untimed_tips: counts.first() else fail Conflict.total_differs,
    may_hide_wrap: counts.size > 1,
  }
}

fn is_disputed(steps: [Frame], later: Int) -> Bool {
  if later <= 0 or later >= steps.size { return false }
  _ = join(steps[later - 1], steps[later]) catch _ { return true }
  false
}

fn PlainTimeline.add_run(edit self, run: [Frame]) {
  var steps = List<Frame>()
  for frame in run {
    if run.count(other => other.uptime == frame.uptime) > 1 {
      @complain(frame, :has_rival)
    } else {
      steps.push(frame)
    }
  }

  if steps.all(frame => frame.uptime > 0) {
    steps.insert(0, Frame { ..run[0], sent_at: began(run[0]), uptime: 0, total: 0, ages: [] })
  }

  for i in 1..steps.size {
    piece = join(steps[i - 1], steps[i]) catch conflict {
      @complain(steps[i], conflict)
      continue
    }

    listed_by_any = Set.of(run.flat_map(listed).filter(at => piece.from < at <= piece.to))
    if (is_disputed(steps, i - 1) and not confirms(steps[i], piece))
        or (is_disputed(steps, i + 1) and not confirms(steps[i + 1], piece)) {
      @complain(steps[i], :rain_in_doubt)
    } else if listed_by_any.size > piece.tip_times.size + piece.untimed_tips
        or listed_by_any.any(at => at > piece.open_to and not listed(steps[i]).has(at)) {
      @complain(steps[i], :tip_missing)
    } else {
      @pieces.push(piece)
    }
  }
}

// No test's runs are half of the run numbers apart.
fn is_earlier(run: u16, other: u16) -> Bool { 0 < (Int(other) - run).floor_mod(65_536) < 32_768 }

// Whether each setting of another run's clock puts it on the wrong side of the run that ends with
// `last`.
fn is_out_of_order(last: Frame, other: [Frame]) -> Bool {
  ends = other.chunks_by(began).map(setting => copy setting[setting.size - 1])
  is_other_earlier = is_earlier(other[0].run, last.run)
  ends.all(end => {
    if is_other_earlier { began(last) < end.sent_at } else { began(end) < last.sent_at }
  })
}

fn is_set(frame: Frame) -> Bool { began(frame) >= 1_262_304_000 }

// A frame as it was sent, and the date that it has so far.
data Entry { sent: Frame, at: Int }

fn is_allowed(entries: [Entry]) -> Bool {
  entries.all(entry => not is_set(entry.sent) or -300 <= entry.at - entry.sent.sent_at <= 300)
}

// The unset frames of a run that have a greater uptime than all of its set ones, if it has any.
fn unset_at_end(run: [Frame]) -> List<Frame> {
  set = run.filter(is_set)
  run.filter(frame => not set.is_empty() and set.all(other => other.uptime < frame.uptime))
}

// One gauge's frames as they're dated, without those that remain unset.
fn dated(sent: [Frame]) -> List<Frame> {
  var found = List<Frame>(), dated_runs = List<List<Entry>>()
  for number in Set.of(sent.map(frame => frame.run)) {
    whole = sent.filter(frame => frame.run == number)
    left_out = unset_at_end(whole)
    run = whole.filter(frame => not left_out.has(frame))
    set = run.filter(is_set)
    newest = set.max_by(frame => (frame.uptime, frame.sent_at)) else continue
    entries = run.map(frame => Entry { sent: frame, at: began(newest) + frame.uptime })
    if is_allowed(entries) { dated_runs.push(entries) } else { found.extend(set) }
  }

  dated_runs.sort_with((a, b) => is_earlier(b[0].sent.run, a[0].sent.run))
  for i in 1..dated_runs.size {
    next = dated_runs[i - 1][0]
    end = dated_runs[i].map(entry => entry.at).max() else panic("a run has frames")
    excess = end - (next.at - next.sent.uptime)
    moved = dated_runs[i].map(entry => Entry { ..entry, at: entry.at - excess })
    if excess > 0 and is_allowed(moved) { dated_runs[i] = moved }
  }

  for entries in dated_runs {
    for entry in entries { found.push(Frame { ..entry.sent, sent_at: entry.at }) }
  }

  Set.of(found).keys().sorted()
}

pub fn timeline_of(gauge: u16, saved: [Frame]) -> PlainTimeline {
  sent = Set.of(saved.filter(frame => frame.gauge == gauge)).keys().sorted()
  frames = dated(sent)
  var found = PlainTimeline { frames }
  for number in Set.of(sent.map(frame => frame.run)) {
    if unset_at_end(sent.filter(frame => frame.run == number)).first() is some(first) {
      found.complain(first, :ends_unset)
    }

    run = frames.filter(frame => frame.run == number)
    others = frames.filter(frame => frame.run != number)
    if run.is_empty() {
      found.complain(sent.filter(frame => frame.run == number)[0], :clock_unset)
    } else if run.any(frame => began(frame) != began(run[0])) {
      for i in 1..run.size {
        if began(run[i]) != began(run[i - 1]) { found.complain(run[i], :clock_moved) }
      }
    } else if run.any(a => others.any(b => began(a) < b.sent_at and began(b) < a.sent_at)) {
      found.complain(run[run.size - 1], :overlaps)
    } else if others
        .chunks_by(frame => frame.run)
        .any(other => is_out_of_order(run[run.size - 1], other)) {
      found.complain(run[run.size - 1], :out_of_order)
    } else {
      found.add_run(run)
    }
  }

  found.pieces.sort_by(piece => piece.from)
  found
}
