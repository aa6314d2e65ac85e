"""Writes the made-up dumps in loggers/, in the format that legacy/tlog.h describes."""
import struct
import zlib
from datetime import datetime, timezone
from pathlib import Path

DEPARTED = int(datetime(2027, 1, 4, 6, tzinfo=timezone.utc).timestamp()) // 60


def dump(probe_count, records):
    """A record is its minute, and each probe's reading in tenths of a degree."""
    record = struct.Struct(f"<I{probe_count}h")
    body = b"".join(record.pack(minute, *tenths) for minute, tenths in records)
    head = b"TLOG" + struct.pack("<BBI", 1, probe_count, len(body) // record.size)
    return head + body + struct.pack("<I", zlib.crc32(head + body))


def curve(*points):
    """Joins (hour, celsius) points with straight lines."""
    def celsius_at(hour):
        for (start, first), (end, second) in zip(points, points[1:]):
            if start <= hour <= end:
                return first + (second - first) * (hour - start) / (end - start)
    return celsius_at


def trip(hours, probes, silent_hours=()):
    """The logger reads every 15 minutes, or every 5 while a probe is above 8 degrees."""
    records, minute = [], 0
    while minute <= hours * 60:
        tenths = [round(probe(minute / 60) * 10) for probe in probes]
        if minute // 60 not in silent_hours:
            records.append((DEPARTED + minute, tenths))
        minute += 5 if max(tenths) > 80 else 15
    return dump(len(probes), records)


def main():
    front = curve((0, 2), (4, 0.8), (60, 0.6))
    door = curve((0, 3.5), (4, 1.5), (60, 1.2))
    left_open = curve((0, 3.5), (4, 1.5), (30, 1.4), (31, 18), (34, 22), (35, 1.5), (60, 1.2))
    too_cold = curve((0, 2), (4, 0.8), (20, 0.6), (22, -2.5), (25, -2), (27, 0.8), (60, 0.6))
    dumps = {
        "steady": trip(60, [front, door]),
        "warm-spell": trip(60, [front, left_open]),
        "silence": trip(60, [front, door], silent_hours=range(40, 43)),
        "frozen": trip(48, [too_cold, door]),
        "short-and-mild": trip(10, [curve((0, 6.5), (2, 5), (10, 4.6))]),
        "cut-short": trip(48, [front, door])[:500],
    }
    for name, contents in dumps.items():
        (Path(__file__).parent / "loggers" / f"{name}.tlog").write_bytes(contents)


if __name__ == "__main__":
    main()
