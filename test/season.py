#!/usr/bin/env python3
"""Runs the built program, $PROGRAM, on a season of frames that are lost, repeated and shuffled,
and checks every row against the rain that really fell: for the whole season, for part of it, and
with clocks that were set late or corrected. An argument sets the number of gauges."""
import bisect
import csv
import datetime
import os
import random
import struct
import subprocess
import sys

from frames import encode, with_checksum

GAUGES = int(sys.argv[1]) if len(sys.argv) > 1 else 20
START = 1_791_763_200
QUARTER_HOURS = 120 * 96
chance = random.Random(1).random


def simulate(gauge, lines):
    """Saves a gauge's frames. Returns every tip's time, how many tips it had counted in all its
    runs by each one's last saved frame, and the time from each run's start to that frame."""
    tips, run_tips, counted, heard = [], [], {}, {}
    run, started_at, seconds_apart, is_radio_down = 1, START, None, False
    for now in range(START + 900, START + 900 * QUARTER_HOURS, 900):
        if chance() < (0.1 if seconds_apart else 0.005):
            seconds_apart = None if seconds_apart else 5 + int(chance() ** 3 * 600)
        if chance() < (0.03 if is_radio_down else 0.002):
            is_radio_down = not is_radio_down
        fallen = range(now - 899, now + 1, seconds_apart) if seconds_apart else []
        tips.extend(fallen)
        if chance() < 0.0005:
            run, started_at, run_tips = run + 1, now - int(chance() * 900), []
        run_tips.extend(at for at in fallen if at > started_at)
        if not is_radio_down and chance() > 0.2:
            lines.extend([encode(gauge, run, now, started_at, run_tips)] * (1 + int(chance() * 2)))
            counted[run], heard[run] = len(run_tips), (started_at, now)
    return tips, sum(counted.values()), heard


def with_late_clock(line):
    """Until a day before its last saved frame, every third run has a clock that's a year behind."""
    body = bytearray.fromhex(line)[:-2]
    gauge, run, now = struct.unpack_from(">HHI", body, 1)
    if run % 3 == 0 and now < truth[gauge][2][run][1] - 86400:
        struct.pack_into(">I", body, 5, now - 365 * 86400)
    return with_checksum(body)


def with_corrected_clock(line):
    """Going back from a run's last saved frame, whose clock is right, the clock changes by a second
    every six hours. In every third run, it was unset for the first day."""
    body = bytearray.fromhex(line)[:-2]
    gauge, run, now, uptime = struct.unpack_from(">HHII", body, 1)
    ago = truth[gauge][2][run][1] - now
    is_unset = run % 3 == 0 and ago > 0 and uptime < 86400
    struct.pack_into(">I", body, 5, uptime if is_unset else now + (ago + 21599) // 21600 % 300)
    return with_checksum(body)


def seconds(text):
    return int(datetime.datetime.fromisoformat(text.replace("Z", "+00:00")).timestamp())


def seconds_heard(heard, start, end):
    return sum(max(min(b, end) - max(a, start), 0) for a, b in heard.values())


def check_wet(full, period):
    """Checks that --wet has each row with tips, and that the time it omits was heard and dry."""
    wet = subprocess.run([*full.args, "--wet"], capture_output=True, text=True)
    assert (wet.returncode, wet.stderr) == (full.returncode, full.stderr), wet.stderr
    header, *rows = csv.reader(full.stdout.splitlines())
    short = list(csv.reader(wet.stdout.splitlines()))
    doubtful = {tuple(row) for row in short if "silence" in row[7] or "possible_wrap" in row[7]}
    assert short == [header] + [row for row in rows if int(row[5] or 0) or tuple(row) in doubtful]

    listed = [[] for _ in truth]
    for gauge, _, start, end, *_ in short[1:]:
        listed[int(gauge)].append((seconds(start), seconds(end)))
    for gauge, (times, _, heard) in enumerate(truth):
        at, period_end = period
        for start, end in listed[gauge] + [(period_end, period_end)]:
            if at < start:
                assert bisect.bisect(times, at) == bisect.bisect(times, start), (gauge, at, start)
                assert seconds_heard(heard, at, start) == start - at, (gauge, at, start)
            at = max(at, end)


def check_report(saved, options, exit_code):
    """Checks each row, and that each gauge's intervals follow on from one another. Returns each
    gauge's tips, and the period that every gauge's intervals cover."""
    with open("season.txt", "w") as file:
        file.write("\n".join(saved))
    printed = subprocess.run(
        [os.environ["PROGRAM"], "rain", "season.txt", *options], capture_output=True, text=True)
    assert printed.returncode == exit_code, (printed.returncode, printed.stderr)

    reported, statuses, periods = [0] * GAUGES, set(), {}
    for row in csv.DictReader(printed.stdout.splitlines()):
        gauge, tips = int(row["gauge"]), int(row["tips"] or 0)
        start, end = seconds(row["from"]), seconds(row["to"])
        times, _, heard = truth[gauge]
        fell = bisect.bisect(times, end) - bisect.bisect(times, start)
        assert tips <= fell, (row, fell)
        if row["kind"] == "interval":
            first, last = periods.get(gauge, (start, start))
            assert start == last, row
            periods[gauge] = (first, end)
        if row["kind"] == "interval" and row["status"] in ("dry", "measured"):
            assert tips == fell, (row, fell)
            assert seconds_heard(heard, start, end) == end - start, row
        assert (row["status"] == "unknown") == (row["rain_mm"] == ""), row
        assert row["rain_mm"] in ("", f"{tips * 0.2:.1f}"), row
        reported[gauge] += tips
        statuses.add(row["status"])

    assert statuses == {"dry", "measured", "at_least", "unknown"}, statuses
    assert len(periods) == GAUGES and len(set(periods.values())) == 1, periods
    check_wet(printed, periods[0])
    return reported, periods[0]


lines = []
truth = [simulate(gauge, lines) for gauge in range(GAUGES)]
random.Random(2).shuffle(lines)

first, last = "2026-11-01T03:07:11+04:00", "2026-12-20T17:00:01Z"
_, period = check_report(lines, ["--from", first, "--to", last, "--minutes", "95"], 0)
assert period == (seconds(first), seconds(last)), period

check_report(map(with_late_clock, lines), [], 1)

reported, period = check_report(lines, [], 0)
assert check_report(map(with_corrected_clock, lines), [], 0) == (reported, period)
for gauge, (_, counted, _) in enumerate(truth):
    # Only whole turns of the counter can go missing.
    missing = counted - reported[gauge]
    assert missing >= 0 and missing % 4096 == 0, (gauge, counted, reported[gauge])
print(f"{len(lines)} frames, {sum(reported)} tips")
