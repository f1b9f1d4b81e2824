"""Writes frames for the scripts beside it, from the layout in legacy/gauge_frame.h."""
import binascii
import struct


def with_checksum(body):
    """Returns a frame's line, given all of its bytes but the checksum."""
    return (body + struct.pack(">H", binascii.crc_hqx(body, 0xFFFF))).hex()


def encode(gauge, run, now, started_at, run_tips):
    """Returns the line of the frame that's sent at `now`, given the times of its run's tips."""
    ages = [now - at for at in reversed(run_tips[-6:]) if now - at < 65536]
    count_and_total = len(ages) << 12 | len(run_tips) % 4096
    return with_checksum(struct.pack(
        f">BHHIIH{len(ages)}H", 1, gauge, run, now, now - started_at, count_and_total, *ages))
