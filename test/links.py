#!/usr/bin/env python3
"""Runs the built program, $PROGRAM, on every pairing of a way to name the loggers' folder with a way
to name a dump by its absolute path. The system says where each path really leads."""
import os
import shutil
import subprocess
from pathlib import Path

SAMPLE = Path(__file__).parent.parent / "sample"
TOP = Path.cwd().resolve()
FOLDER = TOP / "real/loggers"

# Every dump is a good one, so a load passes exactly when its dump is read.
for name in [
    "real/loggers/dump",
    "real/loggers/deep/dump",
    "real/loggers-old/dump",
    "elsewhere/dump",
    "elsewhere/loggers/dump",
]:
    Path(name).parent.mkdir(parents=True, exist_ok=True)
    shutil.copy(SAMPLE / "loggers/steady.tlog", name)

for link, target in {
    "above": "real",
    "twice": TOP / "above",
    "to-folder": "twice/loggers",
    "to-deep": "real/loggers/deep",
    "to-dump": "real/loggers/dump",
    "to-elsewhere": "elsewhere",
    "loop": "loop",
    "real/loggers/alias": "deep/dump",
    "real/loggers/out": "../../elsewhere",
    "real/loggers/out-dump": TOP / "elsewhere/dump",
}.items():
    os.symlink(target, link)

WAYS_IN = ["real/loggers", "above/loggers", "twice/./loggers/", "to-folder", "above/../real/loggers"]
NAMES = ["dump", "deep/dump", "alias", "lost", "out/dump", "out-dump", "deep/../dump", "../loggers/dump"]
OTHERS = [
    "to-deep/dump",
    "to-dump",
    "above/loggers-old/dump",
    "to-elsewhere/dump",
    "to-elsewhere/loggers/dump",
    "to-elsewhere/lost",
    "loop/dump",
    "above/products.csv",  # The program may read this file, but not as a dump.
]
PATHS = [f"{TOP}/{way}/{name}" for way in WAYS_IN for name in NAMES]
PATHS += [f"{TOP}/{other}" for other in OTHERS]
shutil.copy(SAMPLE / "products.csv", "real")


def reports_on(paths, folder):
    trip = "strawberries,2027-01-04T06:00:00Z,2027-01-06T18:00:00Z"
    rows = "".join(f"L{number},{trip},{path}\n" for number, path in enumerate(paths))
    Path("loads.csv").write_text("load,product,departed,arrived,logger\n" + rows)
    command = [os.environ["PROGRAM"], "loads.csv", "--products", "real/products.csv"]
    command += ["--aging", SAMPLE / "aging.csv", "--loggers", folder]
    run = subprocess.run(command, capture_output=True, text=True)
    assert run.returncode in (0, 1), (run.returncode, run.stderr)
    return run.stdout.split("\n\n")[: len(paths)], run.stderr


def is_inside(path):
    return ".." not in path.split("/") and FOLDER in Path(os.path.realpath(path)).parents


for folder in WAYS_IN + [f"{TOP}/{way}" for way in WAYS_IN]:
    reports, _ = reports_on(PATHS, folder)
    assert len(reports) == len(PATHS), reports
    for path, report in zip(PATHS, reports):
        if not is_inside(path):
            endings = ("it isn't a name inside the loggers' folder", "access is denied")
            assert "REVIEW" in report and report.endswith(endings), (folder, path, report)
        elif os.path.exists(path):
            assert "PASS" in report, (folder, path, report)
        else:
            assert "REVIEW" in report and "no such file" in report, (folder, path, report)

    _, errors = reports_on([path for path in PATHS if is_inside(path)], folder)
    assert errors == "", (folder, errors)
