#!/usr/bin/env python3
"""Checks that the built program, $PROGRAM, says the same of a load wherever it's listed as it does of
that load alone, even when there's only just enough memory for its dump, or not quite."""
import os
import random
import struct
import subprocess
import zlib
from pathlib import Path

DRAW = random.Random(1)


def write_dump(name, probe_count, minutes):
    """Every probe reads -3 degrees once a minute, so a load is rejected unless its dump isn't read."""
    readings = struct.pack("<h", -30) * probe_count
    contents = b"TLOG" + struct.pack("<BBI", 1, probe_count, minutes) + b"".join(
        struct.pack("<I", minute) + readings for minute in range(minutes)
    )
    Path("dumps", name).write_bytes(contents + struct.pack("<I", zlib.crc32(contents)))


def verdicts(dumps, settings):
    rows = "".join(
        f"L{number},berries,1970-01-01T00:00:00Z,1970-01-02T00:00:00Z,{dump}\n"
        for number, dump in enumerate(dumps)
    )
    Path("loads.csv").write_text("load,product,departed,arrived,logger\n" + rows)
    arguments = "loads.csv --products products.csv --aging aging.csv --loggers dumps".split()
    command = [os.environ["PROGRAM"], *arguments]
    run = subprocess.run(command, capture_output=True, text=True, env=os.environ | settings)
    assert run.returncode == 1, (run.returncode, run.stderr)
    return [line.split()[-1] for line in run.stdout.splitlines() if "(berries)" in line]


Path("dumps").mkdir()
Path("aging.csv").write_text("product,celsius,rate\nberries,0,1\n")
Path("products.csv").write_text(
    "product,range_low,range_high,freezes_at,allowed_loss_hours,allowed_gap_minutes\n"
    "berries,0,4,-1,30,30\n"
)

DUMPS = [f"dump-{number}" for number in range(6)]
for name in DUMPS:
    probe_count = DRAW.choice([1, 2, 4, 21])
    write_dump(name, probe_count, DRAW.randint(100_000, 1_200_000) // probe_count)

# These limit the C module's process, and then the program's own.
for variable, limits in [
    ("STET_FOREIGN_MB", ["48", "64", "80", "96", "112"]),
    ("STET_MEMORY", ["24M", "32M", "40M", "48M"]),
]:
    seen = set()
    for limit in limits:
        settings = {variable: limit}
        alone = {dump: verdicts([dump], settings)[0] for dump in DUMPS}
        listed = DRAW.sample(DUMPS * 3, k=len(DUMPS) * 3)
        together = verdicts(listed, settings)
        assert together == [alone[dump] for dump in listed], (settings, alone, listed, together)
        seen.update(together)

    # Otherwise these limits would test nothing.
    assert seen == {"REJECT", "REVIEW"}, (variable, seen)
