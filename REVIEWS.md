# Reviews

## 2027-01-07, at 00c9f1a
No bug was found in the program.

### What was tried
- About 30,000 random lives of a gauge, through `rain`, `rain --wet` and `alert`, against the rain that
  really fell. They had wraps, restarts, lost, repeated and shuffled frames, and ages around 65,535.
  Some had clocks that were unset or 300 seconds out, or one frame whose wrong tips were noticed. No
  row was untrue, and no honest frame was refused.
- 200,000 frames with extreme fields. `decode` matched a separate reading of the layout, and the two
  decoders always agreed.
- Files that were linked, piped, oddly named, given twice, cut short, or replaced or emptied while being
  read. The tool's own output as its input, full and closed streams, and killing the old decoder.
- The edges of the options and of the limits file, with Arabic names and mixed line ends.
- Four million frames with CR line ends, 65,536 gauges, 65,536 runs, a million repeats and a million bad
  lines. The slowest took 12 seconds.

### For the owner to decide
Each of these follows README.md and NOTES.md, but could hurt a user. The worst is first. Times are UTC
on 2026-10-12, the limit is `7,x,60,40`, and the exit code is 0 with no message unless it says otherwise.

1. **Under `--wet`, a dead receiver looks like a dry day.** An empty file with `--from` and `--to` gives
   just the header, and a gauge that sent nothing has no rows. The bulletin reads that as dry, which
   SPEC.md says silence must never be. Without `--to`, the period ends with the last frame's interval,
   and the table doesn't show where that was. Should `rain` take a list of gauges, or at least warn of
   an empty input? Should `--wet` need `--to`?

2. **A clock error of up to 300 seconds can turn `reached` into `below`.** The first two frames show
   40 mm just before 02:00, and `alert` from 02:00 to 02:00 says `reached`. Add the third, whose clock is
   300 seconds fast, and it says `below` with a most of 0.0, since the rain is now dated after `--to`.
   Should a row say that its frames were given a new date?

       01000700016acc3df400001af40000caab
       01000700016acc3f2000001c2060c80033003400350036003700381323
       01000700016acc43d000001fa460c803b703b803b903ba03bb03bc3d22

   A clock that's wrong for a whole run hides more. With one four hours fast, the hours of a 60 mm storm
   were `below`, and had no `--wet` row. Only the times of reception could show that.

3. **One day's file puts old rain in a dry day's bulletin.** These frames, of 00:15 and 04:00, list no
   ages, so no tip fell in the 18 hours before either. But `rain --wet` from 00:00 to 04:00 has a gap row
   of 60.0 mm that goes back to 2026-09-12, and `alert` from 01:00 to 04:00 says `possible`. Adding the
   frame of 00:00 clears both. README.md asks for earlier frames only under `alert`. Should a gap count
   in a period that its later frame shows was dry?

       01000700016acc268400279084012c71f5
       01000700016acc5b400027c540012c1307

4. **After a long gap, a total that goes down is taken for a wrap.** The first two frames are a day
   apart, with totals of 100 and 99 and no ages. They give a gap row of `at_least` 819.0 mm. The last two
   give 799.2 mm, from a total of 100 and then a total of 0 with an unset clock, as a replacement gauge
   that reused the run number might send. Should so large an amount be queried?

       01000700016acc2300000d2f0000642536
       01000700016acd7480000e80800063f267

       01000700016acc23000002a3000064d2c5
       01000700010003f4800003f4800000b617

5. **A correction of 301 seconds still costs a whole run.** One in the last frame made an earlier 60 mm
   storm `unknown`. It's reported, with exit code 1.

6. **`--wet` keeps some rows with no tips, though its ticket says to leave them out.** A dry gauge whose
   last frame is a second before `--to` gets a `silence` row. Leaving those out would report silence as
   dry, so this looks right. It's the first open question in NOTES.md.
