# Notes

## Open questions
None.

## Rules that must always hold
1. No tip is counted twice, however often or late its frame arrives.
2. Tips known only from the total stay attached to the whole gap.
3. Silence is never reported as dry weather. Time that `--wet` doesn't list counts as reported dry.
4. A restart never creates rain.
5. A wrap of the counter loses no rain, and an amount that could be too low is marked.
6. No frame is used unless the old decoder reads the same fields from it.
7. Dating changes no frame's tips, and moves no set clock by more than 300 seconds, whatever the order
   of the frames and however often they're repeated.
8. If a gauge's clocks are all set and all agree, dating changes nothing.
9. If a gauge counts truly and its dates are right, the wettest window of an `alert` row really had at
   least `least_mm`, and no more than any `most_mm` shown. So `reached` is never a false alarm, and
   `below` never misses a flood.
10. An `alert` row whose windows include any silence is never `below`.
11. Repeating or reordering frames never changes the `alert` table.
12. `--wet` loses no rain: every row of the full report that has tips is printed once, unchanged.

## Other rules
- A frame holds the gauge's clock, its uptime and a run number that goes up at each restart, as well as
  the total and the ages. The total starts from 0 at each restart, and wraps at 4,096.
- A tip is 0.2 mm, and there's at most one a second. A frame includes any tip of the second in which
  it's sent.
- "The whole gap" is all the time between the two frames whose totals differ. An interval only includes
  its untimed tips if it holds all of that.
- A gap's *open part* runs from its start through the second before the oldest of six tips that its later
  frame lists, or if that lists fewer, through 65,536 seconds before that frame. A gap only gives an
  interval or an `alert` row a `gap` or `possible_wrap` note if that row's time has some of that part.
- If a later frame's total and history leave no room for a tip, the time is dry, even though frames
  were lost.
- If the two decoders disagree, the frame is reported and left out.
- A row covers the time after its `from`, up to and including its `to`. Times are printed in UTC.
- Intervals begin at `--from`, or else at multiples of their length since 1970. `--to` can cut the last
  one short. An interval is from a minute to 366 days, and both times are whole seconds that a gauge's
  clock can show.
- By default the period runs from the start of the earliest run to the latest frame of any gauge, as
  they're dated. So the total in a run's first saved frame appears as a gap that goes back to when that
  run began. Frames that remain unset only count if the input has no others.
- Neighboring unknown intervals with the same notes share one row.
- `--wet` keeps a row with no tips only if it has silence, or a possible wrap that no gap row marks. It's
  kept whole. Any other `unknown` row goes, since gap rows list all of its time that wasn't dry.
- A gap row is printed whole if any of its open part is in the period, and otherwise not at all.
- A gauge with no readable frame isn't in `rain`'s report, since it has no list of gauges.
- The time from a run's last frame to the next run's start is silence.
- A frame says that its run began at its clock less its uptime, and lasted until it was sent. Its clock
  is *unset* if that beginning is before 2010, and then has no say in any date, overlap or order of runs.
- A run with no set clock is silence, and is reported once. Its gauge still has rows.
- If a run has set clocks, an unset frame with a greater uptime than all of them gets no date, and has no
  say in any other rule. That's reported once for the run, even one that's left out for another reason.
  The message names the first such frame by its own clock.
- A run begins when its set frame with the greatest uptime says, or on a tie, the later clock. Its other
  frames, unset ones too, are dated at that beginning plus their uptime.
- Then, from the newest run so dated to the oldest, one that ends after the next begins is moved back,
  whole, to end just then. Its clocks are still set if that takes it into 2009.
- Neither step is taken if it would leave a set clock of that run more than 300 seconds out. A run that
  the first step can't date keeps its clocks as they were sent, and the second passes over it. So no
  run makes way for one that drifts too far.
- A new date gives no message. The other rules, and the times in messages, go by the frames as they're
  dated, so two that differed only in their clocks become repeats.
- All of a run is silence if its frames still give different beginnings, or if its time overlaps what
  any frame of another run says.
- All of a run is also silence if it's dated before a run with an earlier number, or after one with a
  later number. If that other run's clock moved, each of its settings has to say so.
- Run numbers wrap, so a gauge's first run is the one after the longest series of numbers not heard
  with a set clock.
- If two neighboring frames disagree about the tips, the time between them is silence. So is the
  stretch before them, unless the later one's history confirms all of it, and the stretch after them,
  unless the history of the frame that ends it covers all of it.
- A stretch is silence if its run's frames, rivals included, list more tips in it than it has, or list a
  tip after its open part that its later frame doesn't.
- Different frames with the same gauge, run and uptime are all left out.
- Contradictions are reported, and give exit code 1, even if they're outside the period.
- `restart` is only noted if the stretch that begins the run is kept. Otherwise there's just `silence`.
- `decode` lists frames as they were saved, with their own clocks and their repeats, and doesn't
  look for contradictions.
- In the limits file, the header is the first line that isn't skipped. A skipped line needn't be UTF-8.
- Tabs around a limit's fields are ignored, like spaces. A number has no sign or exponent, and a
  decimal point needs a digit on each side. A limit that's given twice gets two rows.
- Every bad line of the limits file is reported, and then no frames are read.
- A gauge counts as heard if any of its frames is readable, even one that's outside the period or
  left out. So that's enough for `alert` to name it if it has no limit.
