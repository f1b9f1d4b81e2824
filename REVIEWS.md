# Reviews
Each review describes the program at its commit. The owner has since settled items 1, 3, 6, 7, 8 and 13,
as README.md now describes, and the rule for item 7 also covers the second pair of frames in item 4. The
other items stay as they are.

## 2027-01-07, at 00c9f1a
No bug was found in the program.

### What was tried
- About 30,000 random lives of a gauge, through `rain`, `rain --wet` and `alert`, against the rain that
  really fell. They had wraps, restarts, lost, repeated and shuffled frames, and ages around 65,535.
  Some had clocks that were unset or 300 seconds out, or one frame whose wrong tips were noticed. No
  row was untrue, and no honest frame was refused.
- 200,000 frames with extreme fields. `decode` matched a separate reading of the layout, and the two
  decoders always agreed.
- Files that were linked, piped, oddly named, given twice, cut short, or replaced or emptied while being
  read. The tool's own output as its input, full and closed streams, and killing the old decoder.
- The edges of the options and of the limits file, with Arabic names and mixed line ends.
- Four million frames with CR line ends, 65,536 gauges, 65,536 runs, a million repeats and a million bad
  lines. The slowest took 12 seconds.

### For the owner to decide
Each of these follows README.md and NOTES.md, but could hurt a user. The worst is first. Times are UTC
on 2026-10-12, the limit is `7,x,60,40`, and the exit code is 0 with no message unless it says otherwise.

1. **Under `--wet`, a dead receiver looks like a dry day.** An empty file with `--from` and `--to` gives
   just the header, and a gauge that sent nothing has no rows. The bulletin reads that as dry, which
   SPEC.md says silence must never be. Without `--to`, the period ends with the last frame's interval,
   and the table doesn't show where that was. Should `rain` take a list of gauges, or at least warn of
   an empty input? Should `--wet` need `--to`?

2. **A clock error of up to 300 seconds can turn `reached` into `below`.** The first two frames show
   40 mm just before 02:00, and `alert` from 02:00 to 02:00 says `reached`. Add the third, whose clock is
   300 seconds fast, and it says `below` with a most of 0.0, since the rain is now dated after `--to`.
   Should a row say that its frames were given a new date?

       01000700016acc3df400001af40000caab
       01000700016acc3f2000001c2060c80033003400350036003700381323
       01000700016acc43d000001fa460c803b703b803b903ba03bb03bc3d22

   A clock that's wrong for a whole run hides more. With one four hours fast, the hours of a 60 mm storm
   were `below`, and had no `--wet` row. Only the times of reception could show that.

3. **One day's file puts old rain in a dry day's bulletin.** These frames, of 00:15 and 04:00, list no
   ages, so no tip fell in the 18 hours before either. But `rain --wet` from 00:00 to 04:00 has a gap row
   of 60.0 mm that goes back to 2026-09-12, and `alert` from 01:00 to 04:00 says `possible`. Adding the
   frame of 00:00 clears both. README.md asks for earlier frames only under `alert`. Should a gap count
   in a period that its later frame shows was dry?

       01000700016acc268400279084012c71f5
       01000700016acc5b400027c540012c1307

4. **After a long gap, a total that goes down is taken for a wrap.** The first two frames are a day
   apart, with totals of 100 and 99 and no ages. They give a gap row of `at_least` 819.0 mm. The last two
   give 799.2 mm, from a total of 100 and then a total of 0 with an unset clock, as a replacement gauge
   that reused the run number might send. Should so large an amount be queried?

       01000700016acc2300000d2f0000642536
       01000700016acd7480000e80800063f267

       01000700016acc23000002a3000064d2c5
       01000700010003f4800003f4800000b617

5. **A correction of 301 seconds still costs a whole run.** One in the last frame made an earlier 60 mm
   storm `unknown`. It's reported, with exit code 1.

6. **`--wet` keeps some rows with no tips, though its ticket says to leave them out.** A dry gauge whose
   last frame is a second before `--to` gets a `silence` row. Leaving those out would report silence as
   dry, so this looks right. It's the first open question in NOTES.md.

## 2027-01-07, a second review, at 4dbe77b
No bug was found. This review looked where the one above didn't.

### What was tried
- About 60,000 gauges with any mix of faults, through `rain` or `rain --wet`, against a separate model of
  the rules in NOTES.md. They had wrong totals and ages, rivals, drifting and unset clocks, runs that
  overlapped or had no length, and run numbers that wrapped, jumped or went back. Every row matched,
  and so did which gauges were reported.
- 3,000 files of extreme frames through `rain` and `alert`, with runs from 1833 to 2242 and the widest
  periods, intervals and windows. None panicked, and every exit code was right.
- The C encoder and decoder on their own, with five million inputs each, under the address and
  undefined-behavior sanitizers. Whatever one accepted came back unchanged through the other.
- Input and output that stalled for 70 seconds, on blocking and non-blocking pipes, and a pause of the
  program for as long. Interrupting it, eight copies at once, one core, and no main.foreign.
- 20,000 files with 64 descriptors, byte order marks that were split or in mid-file, UTF-16, gzip,
  limits from a pipe, and options given twice.
- A year of unbroken rain at ten gauges, by the minute (2 seconds) and with 1,000 limits (15 seconds).

### For the owner to decide
None of these breaks a rule as README.md and NOTES.md qualify it, but each could hurt a user. The worst
is first. The times, the limit and the exit code are as in the list above, whose numbers these continue.

7. **A replacement gauge can make a dead gauge's silence dry.** The old gauge's last frame is at 01:00.
   The second frame is from a replacement, on any later day, with the same gauge and run numbers, an
   unset clock and an uptime of four hours. It's dated from the old run's start, so 01:00 to 04:00 is
   `dry`, and `alert` from 02:00 to 04:00 says `below`. Only NOTES.md says that a replacement needs new
   numbers. Should an unset frame that follows a run's last set one be reported?

       01000700016acc311000000e100000af9e
       010007000100003840000038400000c313

8. **Two daily reports can both count a timed tip, or both miss it.** With the first frame, `rain` from
   23:00 the night before to 00:00 has one `measured` tip. Add the second, whose clock is a second ahead,
   and `rain` from 00:00 to 01:00 has the same tip. Do that with the last two, where the clock goes back
   a second, and both hours are `dry`, though the gauge tipped. Up to 300 seconds of a storm can move so.
   README.md warns against adding up reports only for gap rows. Should it say that reports only add up
   if they're made from the same frames?

       01000700016acc230000000e10100100005a42
       01000700016acc311100001c2010010e100497

       01000700016acc268400001194100103833b86
       01000700016acc3f1f00002a3010011c1f7cdd

9. **The same wrong total in two frames gives a false alarm, even once it's noticed.** It rained 2 mm in
   each quarter hour, but the frames of 00:15 and 00:30 have totals 256 too high, as from a stuck bit.
   The third contradicts them, and the exit code is 1. Yet 00:00 to 00:15 stays `measured` at 53.2 mm,
   and `alert` from 01:00 to 01:00 says `reached`. With just the first total wrong, it says `unknown`.
   Should a disputed total cast doubt further back than one stretch?

       01000700016acc268400000384610a0000005a00b4010e016801c2715e
       01000700016acc2a080000070861140000005a00b4010e016801c2aa71
       01000700016acc2d8c00000a8c601e0000005a00b4010e016801c2f490

10. **The "short outage" that clocks can hide is up to ten minutes.** This gauge was off from 00:25 to
    00:35, with a clock 300 seconds fast before, and 300 slow after. The hour is `dry`, `--wet` has no row
    for it, and `alert` from 01:00 to 01:00 says `below`. Only the full report shows the `restart`. Should
    `alert` note one too?

        01000700016acc2a08000013ec00005441
        01000700026acc3df4000013ec0000abe4

11. **Small corrections add up until a long run is lost.** The ticket on clocks had gauges corrected by a
    second every six hours. With 75 days of such a run, a 60 mm storm on its last night is `reached`. With
    76 days, all of the run is `unknown`, with 304 messages and exit code 1. So item 5 needs no fault,
    just a season's archive. Should the 300 seconds apply between neighboring frames?

12. **One frame from a clock that resets to 2010 or later costs every earlier run.** The first three
    frames give `reached` from 02:00 to 02:00. The fourth is from a new run that began at
    2010-01-01T00:00:00Z, which counts as set. With it, all of the gauge's time is `unknown`, with exit
    code 1, until a frame of that run has the right clock. What date do the gauges' clocks reset to?

        01000700016acc311000000e100000af9e
        01000700016acc3f2000001c20612c0000000c001800240030003cf486
        01000700026acc5b4000000e1000002137
        01000700034b3d3b3c0000003c00005a33

13. **A second `--limits` replaces the first.** With `--limits example/limits.csv --limits daily.csv`,
    README.md's example has only the second file's rows, so its `reached` row is gone. Since any number
    of frames' files can be given, a user might expect both. Should a repeat be refused?
