#!/usr/bin/env python3
"""Runs the built program, $PROGRAM, on a long trip, a wide logger, a large fleet, dumps on both
sides of the limit on their size, the most warm spells, the most glitches, and dumps that only just
fit in memory, or don't."""
import os
import re
import struct
import subprocess
import zlib
from pathlib import Path

# Scripts get a development build, which prints this advice for servers, with a call stack, when a
# task computes for 100 ms. What `stet build` makes doesn't.
LONG_TASK_ADVICE = re.compile(
    r"^A task has held its core .*\n(  .*\n|in a task whose parent is at\n)*"
    r"|^It kept that core for \d+ ms in all\.\n",
    re.MULTILINE,
)


def write_dump(name, probe_count, minutes, warm_minutes, warm_probes=1, warm_tenths=200):
    """Every probe reads 0 degrees once a minute, but the last ones are warm in the warm minutes."""
    cold = struct.pack(f"<{probe_count}h", *[0] * probe_count)
    warm = cold[: -2 * warm_probes] + struct.pack("<h", warm_tenths) * warm_probes
    contents = b"TLOG" + struct.pack("<BBI", 1, probe_count, minutes) + b"".join(
        struct.pack("<I", minute) + (warm if minute in warm_minutes else cold)
        for minute in range(minutes)
    )
    Path("dumps", name).write_bytes(contents + struct.pack("<I", zlib.crc32(contents)))


def check(loads, expected_lines, expected_error="", options=(), **settings):
    rows = "".join(
        f"L{number},berries,1970-01-01T00:00:00Z,{arrived}T00:00:00Z,{logger}\n"
        for number, (arrived, logger) in enumerate(loads)
    )
    Path("loads.csv").write_text("load,product,departed,arrived,logger\n" + rows)
    arguments = "loads.csv --products products.csv --aging aging.csv --loggers dumps".split()
    command = [os.environ["PROGRAM"], *arguments, *options]
    run = subprocess.run(command, capture_output=True, text=True, env=os.environ | settings)
    assert run.returncode == 1, (run.returncode, run.stderr)
    errors = LONG_TASK_ADVICE.sub("", run.stderr)
    assert (expected_error in errors) if expected_error else (errors == ""), errors
    lines = [line.strip() for line in run.stdout.splitlines()]
    for line in expected_lines:
        assert line in lines, (line, lines[:8])


Path("dumps").mkdir()
Path("aging.csv").write_text("product,celsius,rate\nberries,0,1\nberries,20,9\n")
Path("products.csv").write_text(
    "product,range_low,range_high,freezes_at,allowed_loss_hours,allowed_gap_minutes\n"
    "berries,0,4,-1,30,30\n"
)
SPELL = range(60, 120)
STRETCH = (
    "Costliest stretch: 1970-01-01 01:00 to 1970-01-01 02:00 UTC, up to 20.0 C, cost 9h00m in 1h00m"
)

write_dump("year", 4, 365 * 1440, SPELL)
check([("1971-01-01", "year")], ["Shelf life used: 8768h00m at probe 4, of 30h00m allowed", STRETCH])

write_dump("wide", 255, 7 * 1440, SPELL)
check([("1970-01-08", "wide")], ["Shelf life used: 176h00m at probe 255, of 30h00m allowed", STRETCH])

write_dump("day", 2, 1440, SPELL)
check([("1970-01-02", "day")] * 5000, ["Loads that hid a warm spell behind a good average: 5000"])

# A mistyped year makes a trip of four billion minutes, which mustn't be walked one at a time.
check([("9999-01-01", "day")], ["Shelf life used: at least 31h59m at probe 2, of 30h00m allowed"])

UNREADABLE = "The logger can't be read, so the whole trip is unknown"
ONLY_THE_FIRST_IS_HELD = [
    "L0 (berries): REVIEW",
    "L1 (berries): REJECT",
    "Loads that hid a warm spell behind a good average: 1",
]

TOO_LARGE = "it's larger than 10,000,000 bytes"

# Both of these dumps are sound. One is just at the limit, and the other has a record more.
write_dump("full.tlog", 21, 217_391, SPELL)
assert os.path.getsize("dumps/full.tlog") == 10_000_000
check(
    [("1970-05-31", "full.tlog")],
    ["Shelf life used: 3608h00m at probe 21, of 30h00m allowed", STRETCH],
)

write_dump("big.tlog", 21, 217_392, SPELL)
check(
    [("1970-05-31", "big.tlog"), ("1970-01-02", "day")],
    [f"{UNREADABLE}: big.tlog: {TOO_LARGE}", *ONLY_THE_FIRST_IS_HELD],
)

# Every other minute is a spell of its own, with 6.4 minutes of extra. These dumps have the most
# spells that fit at one probe, and at all of them, which also makes the longest report.
write_dump("choppy", 1, 1_666_664, range(0, 1_666_664, 2))
check(
    [("1973-03-03", "choppy")],
    [
        "Warm spells at probe 1: 833040, cost 88857h36m extra in 13884h00m",
        "1970-01-01 00:04 to 1970-01-01 00:05 UTC, up to 20.0 C, cost 0h07m extra in 0h01m",
        "Others: 833037, cost 88857h17m extra in 13883h57m",
    ],
)

write_dump("choppy", 255, 19_455, range(0, 19_455, 2), warm_probes=255)
check(
    [("1970-01-14", "choppy")],
    [
        "Warm spells at probe 255: 9360, cost 998h24m extra in 156h00m",
        "1970-01-02 09:18 to 1970-01-02 09:19 UTC, up to 20.0 C, cost 0h07m extra in 0h01m",
        "Others: 8360, cost 891h44m extra in 139h20m",
    ],
    options=["--spells", "1000"],
)

# All of this dump is glitches, but for a real reading every half hour.
write_dump("glitchy", 1, 1_666_664, {at for at in range(1_666_664) if at % 30}, warm_tenths=850)
check(
    [("1973-03-03", "glitchy")],
    [
        "Shelf life used: 27768h00m at probe 1, of 30h00m allowed",
        "Probe 1 had 1610544 glitches, which were left out.",
    ],
)

# These files are all one hole, so they take no room on the disk. Refusing a larger one, whatever it
# holds, fits in the memory that it takes to read one at the limit.
for size, reason in [
    (10_000_000, "it isn't a logger's dump"),
    (10_000_001, TOO_LARGE),
    (1 << 40, TOO_LARGE),
]:
    with open("dumps/hole", "wb") as file:
        file.truncate(size)
    try:
        check(
            [("1970-01-02", "hole"), ("1970-01-02", "day")],
            [f"{UNREADABLE}: hole: {reason}", *ONLY_THE_FIRST_IS_HELD],
            STET_MEMORY="32M",
        )
    finally:
        os.remove("dumps/hole")

# A dump that's within the limit can still be too much for a small machine.
check(
    [("1970-05-31", "full.tlog"), ("1970-01-02", "day")],
    [f"{UNREADABLE}: full.tlog: there isn't enough memory for it", *ONLY_THE_FIRST_IS_HELD],
    "over a memory limit",
    STET_MEMORY="32M",
)

# The C module really crashes here, since 4.5 million readings don't fit in its process.
check(
    [("1970-05-31", "full.tlog"), ("1970-01-02", "day")],
    [f"{UNREADABLE}: full.tlog: decoding it crashed", *ONLY_THE_FIRST_IS_HELD],
    "the library's process ended",
    STET_FOREIGN_MB="64",
)

# Each of these fits in the C module's process, so the second is judged, whatever the first left there.
write_dump("good", 4, 365 * 1440, ())
write_dump("icy", 4, 365 * 1440, range(365 * 1440), warm_probes=4, warm_tenths=-30)
check(
    [("1970-01-02", "good"), ("1970-01-02", "icy")],
    ["L0 (berries): PASS", "L1 (berries): REJECT"],
    STET_FOREIGN_MB="200",
)
