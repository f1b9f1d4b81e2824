# Notes
README.md explains the words that are used here.

## Rules that must always hold
1. No tip is counted twice. Repeating or reordering frames changes no date, and no table of `rain` or
   `alert`.
2. Tips known only from the total stay attached to the whole gap.
3. Silence is never reported as dry weather. So `--wet` never omits it, and an `alert` row whose
   windows include any is never `below`.
4. A restart never creates rain.
5. A wrap of the counter loses no rain, and an amount that could be too low is marked.
6. No frame is used unless the old decoder reads the same fields from it. If the two decoders
   disagree, the frame is reported.
7. Dating changes no frame's tips. It moves no set clock by more than 300 seconds, and none at all if
   a gauge's clocks are all set and all agree.
8. If a gauge counts truly and its dates are right, the wettest window of an `alert` row really had at
   least `least_mm`, and no more than any `most_mm` shown. So `reached` is never a false alarm, and
   `below` never misses a flood.
9. `--wet` loses no rain: every row of the full report that has tips is printed once, unchanged.

## Other rules
### Periods and rows
- By default the period goes from the start of the earliest run to the latest frame of any gauge, as
  they're dated. Frames that remain unset only count if the input has no others.
- Intervals begin at `--from`, or else at multiples of their length since 1970. `--to` can cut the last
  one short. An interval is from a minute to 366 days, and both times are whole seconds that a gauge's
  clock can show.
- A frame includes any tip of the second in which it's sent.
- If a later frame's total and history leave no room for a tip, the time is dry, even though frames
  were lost.
- Neighboring unknown intervals with the same notes share one row.
- A *stretch* is the time up to a frame from the one before it, or from the start of its run. `restart`
  is only noted if the stretch that begins the run is kept. Otherwise there's just `silence`.

### Dating
- A frame says that its run began at its clock less its uptime, and lasted until it was sent. An unset
  clock has no say in any date, overlap or order of runs.
- A run with no set clock is reported once, and its gauge still has rows.
- The unset frames after a run's last set clock have no say in any other rule. They're reported once for
  the run, even one that's left out for another reason. The message names the first by its own clock.
- A run's last set clock is the one with the greatest uptime, or on a tie, the later one. First, each
  frame with no more uptime than that is dated at the beginning that this clock gives, plus its uptime.
- Then, from the newest run so dated to the oldest, one that ends after the next begins is moved back,
  whole, to end just then. Its clocks are still set if that takes it into 2009.
- Neither step is taken if it would leave a set clock of that run more than 300 seconds out. A run that
  the first step can't date keeps its clocks as they were sent, and the second passes over it. So no
  run makes way for one that drifts too far.
- The other rules, and the times in messages, go by the frames as they're dated, so two that differed
  only in their clocks become repeats.
- Run numbers wrap, so a gauge's first run is the one after the longest series of numbers not heard
  with a set clock.

### Contradictions
- All of a run is silence if its dated frames give different beginnings, or if its time overlaps what
  any frame of another run says.
- All of a run is also silence if it's dated before a run with an earlier number, or after one with a
  later number. If that other run drifts too far, each setting of its clock has to say so.
- Different frames with the same gauge, run and uptime are *rivals*, and are all left out.
- If two neighboring frames disagree about the tips, the stretch between them is silence. So is the
  stretch before them, unless the later one's history confirms all of it, and the stretch after them,
  unless the history of the frame that ends it covers all of it.
- A stretch is silence if its run's frames, rivals included, list more tips in it than it has, or list a
  tip after its open part that its later frame doesn't.
- A contradiction is reported, and gives exit code 1, even if it's outside the period.

### The limits file
- The header is the first line that isn't skipped. A skipped line needn't be UTF-8.
- Spaces and tabs around a field are ignored. A number has no sign or exponent, and a decimal point
  needs a digit on each side. A limit that's given twice gets two rows.
- Every bad line is reported, and then no frames are read.
- `alert` names a gauge with no limit if any of its frames is readable, even one that's outside the
  period or left out.
