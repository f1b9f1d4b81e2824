#!/usr/bin/env python3
"""Runs the built program, $PROGRAM, on a year of 15-minute frames with three limits for each gauge,
checks each alert against the rain that really fell, and compares the time with `rain`'s. Arguments
set the number of gauges, and the chance that a storm begins in a quarter of an hour."""
import bisect
import csv
import datetime
import os
import random
import subprocess
import sys

from frames import encode

GAUGES = int(sys.argv[1]) if len(sys.argv) > 1 else 50
STORMINESS = float(sys.argv[2]) if len(sys.argv) > 2 else 0.002
START, DAY = 1_791_763_200, 86400
FIRST, LAST = START + DAY, START + 365 * DAY
LIMITS = [(15, 30), (60, 120), (1440, 400)]  # Minutes and millimeters.
chance = random.Random(1).random


def simulate(gauge, file):
    """Saves a gauge's frames, and returns every tip's time. Every fifth gauge goes quiet early."""
    tips, seconds_apart = [], None
    heard_until = LAST - (30 * DAY if gauge % 5 == 0 else 0)
    for now in range(START + 900, LAST + 1, 900):
        if seconds_apart and chance() < 0.2:
            seconds_apart = None
        if not seconds_apart and chance() < STORMINESS:
            seconds_apart = 5 + int(chance() ** 2 * 300)
        if seconds_apart:
            tips.extend(range(now - int(chance() * 900), now + 1, seconds_apart))
        if now <= heard_until:
            print(encode(gauge, 1, now, START, tips), file=file)
    return tips


def timestamp(seconds):
    return datetime.datetime.fromtimestamp(seconds, datetime.timezone.utc).isoformat()


def fell(tips, end, minutes):
    return bisect.bisect(tips, end) - bisect.bisect(tips, end - minutes * 60)


def check(row):
    """Amounts are compared in tips, of which there are five to a millimeter."""
    gauge, minutes, limit = int(row["gauge"]), int(row["minutes"]), float(row["limit_mm"]) * 5
    tips = truth[gauge]
    wettest = max(fell(tips, max(at, FIRST), minutes) for at in tips)
    least = round(float(row["least_mm"]) * 5)
    for column, amount in [("peak_end", least), ("reached_at", limit)]:
        if row[column]:
            end = int(datetime.datetime.fromisoformat(row[column].replace("Z", "+00:00")).timestamp())
            assert FIRST <= end <= LAST and fell(tips, end, minutes) >= amount, row
    assert (row["verdict"] == "reached") == (least >= limit) == bool(row["reached_at"]), row
    if gauge % 5 == 0:
        assert (row["most_mm"], row["silent_seconds"]) == ("", str(30 * DAY)), row
        assert row["verdict"] != "below" and row["notes"] == "silence", row
    else:
        assert least <= wettest <= round(float(row["most_mm"]) * 5), (row, wettest)
        assert row["verdict"] != "below" or wettest < limit, (row, wettest)
        assert (row["silent_seconds"], row["notes"]) == ("0", ""), row


def run(command, *options):
    """Returns what the command printed, and its processor time, which other tests affect least."""
    period = ["--from", timestamp(FIRST), "--to", timestamp(LAST)]
    before = os.times()
    printed = subprocess.check_output(
        [os.environ["PROGRAM"], command, "year.txt", *period, *options], text=True)
    after = os.times()
    return printed, sum(after[2:4]) - sum(before[2:4])


with open("year.txt", "w") as file:
    truth = [simulate(gauge, file) for gauge in range(GAUGES)]
with open("limits.csv", "w") as file:
    print("gauge,name,minutes,limit_mm", file=file)
    for gauge in range(GAUGES):
        file.writelines(f"{gauge},Wadi {gauge},{minutes},{mm}\n" for minutes, mm in LIMITS)

_, rain_time = run("rain")
table, alert_time = run("alert", "--limits", "limits.csv")
rows = list(csv.DictReader(table.splitlines()))
assert len(rows) == GAUGES * len(LIMITS), len(rows)
for row in rows:
    check(row)

verdicts = sorted({row["verdict"] for row in rows})
print(f"rain took {rain_time:.1f} s and alert {alert_time:.1f} s, with the verdicts {verdicts}")

# Other tests run beside this one, so a slow time is only believed if it's slow again.
assert alert_time <= 2 * rain_time or run("alert", "--limits", "limits.csv")[1] <= 2 * run("rain")[1]
