#!/usr/bin/env python3
"""Runs the built program, $PROGRAM, on a season of frames that are lost, repeated and shuffled,
and checks every row against the rain that really fell. An argument sets the number of gauges."""
import binascii
import bisect
import csv
import datetime
import os
import random
import struct
import subprocess
import sys

GAUGES = int(sys.argv[1]) if len(sys.argv) > 1 else 20
START = 1_791_763_200
QUARTER_HOURS = 120 * 96
chance = random.Random(1).random


def encode(gauge, run, now, started_at, run_tips):
    ages = [now - at for at in reversed(run_tips[-6:]) if now - at < 65536]
    count_and_total = len(ages) << 12 | len(run_tips) % 4096
    body = struct.pack(
        f">BHHIIH{len(ages)}H", 1, gauge, run, now, now - started_at, count_and_total, *ages)
    return (body + struct.pack(">H", binascii.crc_hqx(body, 0xFFFF))).hex()


def simulate(gauge, lines):
    """Saves a gauge's frames. Returns every tip's time, and how many tips it had counted in all
    its runs by each one's last saved frame."""
    tips, run_tips, counted = [], [], {}
    run, started_at, seconds_apart, is_radio_down = 1, START, None, False
    for now in range(START + 900, START + 900 * QUARTER_HOURS, 900):
        if chance() < (0.1 if seconds_apart else 0.005):
            seconds_apart = None if seconds_apart else 5 + int(chance() ** 3 * 600)
        if chance() < (0.03 if is_radio_down else 0.002):
            is_radio_down = not is_radio_down
        fallen = range(now - 899, now + 1, seconds_apart) if seconds_apart else []
        tips.extend(fallen)
        if chance() < 0.0005:
            run, started_at, run_tips = run + 1, now - int(chance() * 900), []
        run_tips.extend(at for at in fallen if at > started_at)
        if not is_radio_down and chance() > 0.2:
            lines.extend([encode(gauge, run, now, started_at, run_tips)] * (1 + int(chance() * 2)))
            counted[run] = len(run_tips)
    return tips, sum(counted.values())


def seconds(text):
    return int(datetime.datetime.fromisoformat(text.replace("Z", "+00:00")).timestamp())


lines = []
truth = [simulate(gauge, lines) for gauge in range(GAUGES)]
random.Random(2).shuffle(lines)
with open("season.txt", "w") as file:
    file.write("\n".join(lines))

printed = subprocess.run(
    [os.environ["PROGRAM"], "rain", "season.txt"], check=True, stdout=subprocess.PIPE, text=True)

reported, statuses = [0] * GAUGES, set()
for row in csv.DictReader(printed.stdout.splitlines()):
    gauge, tips = int(row["gauge"]), int(row["tips"] or 0)
    times = truth[gauge][0]
    fell = bisect.bisect(times, seconds(row["to"])) - bisect.bisect(times, seconds(row["from"]))
    assert tips <= fell, (row, fell)
    if row["kind"] == "interval" and row["status"] in ("dry", "measured"):
        assert tips == fell, (row, fell)
    assert (row["status"] == "unknown") == (row["rain_mm"] == ""), row
    reported[gauge] += tips
    statuses.add(row["status"])

assert statuses == {"dry", "measured", "at_least", "unknown"}, statuses
for gauge, (_, counted) in enumerate(truth):
    # Only whole turns of the counter can go missing.
    missing = counted - reported[gauge]
    assert missing >= 0 and missing % 4096 == 0, (gauge, counted, reported[gauge])
print(f"{len(lines)} frames, {sum(reported)} tips")
