#!/usr/bin/env python3
"""Checks that the built program, $PROGRAM, says the same of a load wherever it's listed as it does of
that load alone, even when there's only just enough memory for its dump, or not quite."""
import random
import unittest

from harness import ProgramTest

DUMPS = [f"dump-{number}" for number in range(6)]


class Order(ProgramTest):
    def setUp(self):
        """Every probe reads -3 degrees, so a load is rejected unless its dump isn't read."""
        super().setUp()
        self.draw = random.Random(1)
        for name in DUMPS:
            probe_count = self.draw.choice([1, 2, 4, 21])
            minutes = self.draw.randint(100_000, 1_200_000) // probe_count
            self.write_dump(name, minutes, [-30] * probe_count)

    def verdicts(self, dumps, settings):
        run = self.judge([("1970-01-02", dump) for dump in dumps], **settings)
        return [line.split()[-1] for line in run.stdout.splitlines() if "(grapes)" in line]

    def check_under_limits(self, variable, limits):
        seen = set()
        for limit in limits:
            settings = {variable: limit}
            alone = {dump: self.verdicts([dump], settings)[0] for dump in DUMPS}
            listed = self.draw.sample(DUMPS * 3, k=len(DUMPS) * 3)
            together = self.verdicts(listed, settings)
            self.assertEqual(together, [alone[dump] for dump in listed], (settings, listed))
            seen.update(together)

        # Otherwise these limits would test nothing.
        self.assertEqual(seen, {"REJECT", "REVIEW"})

    def test_when_the_c_module_is_short_of_memory(self):
        self.check_under_limits("STET_FOREIGN_MB", ["48", "64", "80", "96", "112"])

    def test_when_the_program_is_short_of_memory(self):
        self.check_under_limits("STET_MEMORY", ["24M", "32M", "40M", "48M"])


if __name__ == "__main__":
    unittest.main()
