"""What large.py and order.py share: a dump writer, the CSV files and a way to run $PROGRAM."""
import os
import struct
import subprocess
import tempfile
import unittest
import zlib
from pathlib import Path

ARGUMENTS = "loads.csv --products products.csv --aging aging.csv --loggers dumps".split()
AGING = "product,celsius,rate\ngrapes,0,1\ngrapes,20,9\n"
PRODUCTS = (
    "product,range_low,range_high,freezes_at,allowed_loss_hours,allowed_gap_minutes\n"
    "grapes,0,4,-1,30,30\n"
)


class ProgramTest(unittest.TestCase):
    """Each test gets a folder of its own, with the sheets for grapes and no dumps."""

    def setUp(self):
        folder = tempfile.TemporaryDirectory(dir=Path.cwd())
        self.addCleanup(folder.cleanup)
        self.folder = Path(folder.name)
        self.dumps = self.folder / "dumps"
        self.dumps.mkdir()
        (self.folder / "aging.csv").write_text(AGING)
        (self.folder / "products.csv").write_text(PRODUCTS)

    def write_dump(self, name, minutes, usual, unusual=(), unusual_minutes=()):
        """Writes a record for each minute from 1970 on. `usual` has each probe's reading, in tenths
        of a degree, and `unusual` takes its place in the `unusual_minutes`."""
        record = struct.Struct(f"<I{len(usual)}h")
        contents = b"TLOG" + struct.pack("<BBI", 1, len(usual), minutes) + b"".join(
            record.pack(minute, *(unusual if minute in unusual_minutes else usual))
            for minute in range(minutes)
        )
        (self.dumps / name).write_bytes(contents + struct.pack("<I", zlib.crc32(contents)))

    def judge(self, loads, options=(), **settings):
        """Runs the program on loads that don't all pass, with `settings` in its environment. Each
        load is its day of arrival and its dump. They leave as 1970 begins, and are named from L0."""
        rows = "".join(
            f"L{number},grapes,1970-01-01T00:00:00Z,{arrived}T00:00:00Z,{dump}\n"
            for number, (arrived, dump) in enumerate(loads)
        )
        (self.folder / "loads.csv").write_text("load,product,departed,arrived,logger\n" + rows)
        run = subprocess.run(
            [os.environ["PROGRAM"], *ARGUMENTS, *options],
            cwd=self.folder,
            env=os.environ | settings,
            capture_output=True,
            text=True,
        )
        self.assertEqual(run.returncode, 1, run.stderr)
        return run
