#!/usr/bin/env python3
"""Runs the built program, $PROGRAM, on the largest inputs, and with too little memory for them."""
import re
import unittest

from harness import ProgramTest

# Scripts get a development build, which prints this advice for servers, with a call stack, when a
# task computes for 100 ms. What `stet build` makes doesn't.
LONG_TASK_ADVICE = re.compile(
    r"^A task has held its core .*\n(  .*\n|in a task whose parent is at\n)*"
    r"|^It kept that core for \d+ ms in all\.\n",
    re.MULTILINE,
)

DAY = 1440
YEAR = 365 * DAY
TOO_LARGE = "it's larger than 10,000,000 bytes"

# A dump is just at the limit on its size with this many minutes of 21 probes.
MINUTES_AT_THE_LIMIT = 217_391

STRETCH_OF_THE_SPELL = (
    "Costliest stretch: 1970-01-01 01:00 to 1970-01-01 02:00 UTC, up to 20.0 C, cost 9h00m in 1h00m"
)


class LargeTest(ProgramTest):
    def write_spell(self, name, probe_count, minutes):
        """Every probe reads 0 degrees, but the last one reads 20 for the second hour."""
        cold = [0] * probe_count
        self.write_dump(name, minutes, cold, cold[1:] + [200], range(60, 120))

    def check(self, loads, expected_lines, expected_error="", options=(), **settings):
        run = self.judge(loads, options, **settings)
        errors = LONG_TASK_ADVICE.sub("", run.stderr)
        if expected_error:
            self.assertIn(expected_error, errors)
        else:
            self.assertEqual(errors, "")

        lines = [line.strip() for line in run.stdout.splitlines()]
        for line in expected_lines:
            self.assertTrue(line in lines, (line, lines[:8]))

    def check_held_alone(self, load, reason, expected_error="", **settings):
        """The load's dump is unreadable for this reason, and the next load is still judged."""
        _, dump = load
        self.write_spell("next", 2, DAY)
        expected_lines = [
            "L0 (grapes): REVIEW",
            f"The logger can't be read, so the whole trip is unknown: {dump}: {reason}",
            "L1 (grapes): REJECT",
            "Loads that hid a warm spell behind a good average: 1",
        ]
        self.check([load, ("1970-01-02", "next")], expected_lines, expected_error, **settings)


class LargeInputs(LargeTest):
    def test_a_trip_of_a_year(self):
        self.write_spell("year", 4, YEAR)
        self.check(
            [("1971-01-01", "year")],
            ["Shelf life used: 8768h00m at probe 4, of 30h00m allowed", STRETCH_OF_THE_SPELL],
        )

    def test_the_most_probes(self):
        self.write_spell("wide", 255, 7 * DAY)
        self.check(
            [("1970-01-08", "wide")],
            ["Shelf life used: 176h00m at probe 255, of 30h00m allowed", STRETCH_OF_THE_SPELL],
        )

    def test_a_large_fleet(self):
        self.write_spell("day", 2, DAY)
        self.check(
            [("1970-01-02", "day")] * 5000,
            ["Loads that hid a warm spell behind a good average: 5000"],
        )

    def test_a_mistyped_year_is_not_walked_a_minute_at_a_time(self):
        self.write_spell("day", 2, DAY)
        self.check(
            [("9999-01-01", "day")],
            ["Shelf life used: at least 31h59m at probe 2, of 30h00m allowed"],
        )

    def test_the_most_spells_at_one_probe(self):
        """Every other minute is a spell of its own, with 6.4 minutes of extra."""
        self.write_dump("choppy", 1_666_664, [0], [200], range(0, 1_666_664, 2))
        self.check(
            [("1973-03-03", "choppy")],
            [
                "Warm spells at probe 1: 833040, cost 88857h36m extra in 13884h00m",
                "1970-01-01 00:04 to 1970-01-01 00:05 UTC, up to 20.0 C, cost 0h07m extra in 0h01m",
                "Others: 833037, cost 88857h17m extra in 13883h57m",
            ],
        )

    def test_the_most_spells_at_every_probe_make_the_longest_report(self):
        self.write_dump("choppy", 19_455, [0] * 255, [200] * 255, range(0, 19_455, 2))
        self.check(
            [("1970-01-14", "choppy")],
            [
                "Warm spells at probe 255: 9360, cost 998h24m extra in 156h00m",
                "1970-01-02 09:18 to 1970-01-02 09:19 UTC, up to 20.0 C, cost 0h07m extra in 0h01m",
                "Others: 8360, cost 891h44m extra in 139h20m",
            ],
            options=["--spells", "1000"],
        )

    def test_the_most_glitches(self):
        """There's only a real reading every half hour."""
        self.write_dump("glitchy", 1_666_664, [850], [0], range(0, 1_666_664, 30))
        self.check(
            [("1973-03-03", "glitchy")],
            [
                "Shelf life used: 27768h00m at probe 1, of 30h00m allowed",
                "Probe 1 had 1610544 glitches, which were left out.",
            ],
        )


class SizeLimit(LargeTest):
    def test_a_dump_at_the_limit_is_judged(self):
        self.write_spell("full", 21, MINUTES_AT_THE_LIMIT)
        self.assertEqual((self.dumps / "full").stat().st_size, 10_000_000)
        self.check(
            [("1970-05-31", "full")],
            ["Shelf life used: 3608h00m at probe 21, of 30h00m allowed", STRETCH_OF_THE_SPELL],
        )

    def test_a_sound_dump_with_one_record_more_is_unreadable(self):
        self.write_spell("big", 21, MINUTES_AT_THE_LIMIT + 1)
        self.check_held_alone(("1970-05-31", "big"), TOO_LARGE)

    def test_refusing_a_larger_file_fits_in_the_memory_for_one_at_the_limit(self):
        """These files are all one hole, so they take no room on the disk."""
        for size, reason in [
            (10_000_000, "it isn't a logger's dump"),
            (10_000_001, TOO_LARGE),
            (1 << 40, TOO_LARGE),
        ]:
            with self.subTest(size=size):
                with open(self.dumps / "hole", "wb") as file:
                    file.truncate(size)
                self.check_held_alone(("1970-01-02", "hole"), reason, STET_MEMORY="32M")


class LittleMemory(LargeTest):
    def test_a_dump_that_does_not_fit_in_the_program_holds_only_its_load(self):
        self.write_spell("full", 21, MINUTES_AT_THE_LIMIT)
        self.check_held_alone(
            ("1970-05-31", "full"),
            "there isn't enough memory for it",
            "over a memory limit",
            STET_MEMORY="32M",
        )

    def test_a_dump_that_crashes_the_c_module_holds_only_its_load(self):
        """It really crashes, since 4.5 million readings don't fit in its process."""
        self.write_spell("full", 21, MINUTES_AT_THE_LIMIT)
        self.check_held_alone(
            ("1970-05-31", "full"),
            "decoding it crashed",
            "the library's process ended",
            STET_FOREIGN_MB="64",
        )

    def test_a_dump_that_fits_in_the_c_module_is_judged_after_another(self):
        self.write_dump("good", YEAR, [0] * 4)
        self.write_dump("icy", YEAR, [-30] * 4)
        self.check(
            [("1970-01-02", "good"), ("1970-01-02", "icy")],
            ["L0 (grapes): PASS", "L1 (grapes): REJECT"],
            STET_FOREIGN_MB="200",
        )


if __name__ == "__main__":
    unittest.main()
