# Notes

## Open questions for the owner
There are none.

## Rules that must always hold
1. A cold spell never gives back shelf life already lost.
2. Every minute of a trip counts as either measured or unknown for each probe.
3. A load with a silence longer than the allowed gap is never passed automatically.
4. A glitch never breaks a silence, and no minute is ever charged at its 85.0 C.
5. A load that froze, or lost more than is allowed at any one probe, is rejected, however good its
   average is.
6. A load whose logger can't be read is never passed. No logger's file, however large or damaged, holds
   up another load or costs it its verdict, and no verdict depends on which loads are listed before it.
7. At the probe that lost the most, no stretch ran further ahead of its average loss than the one
   that's reported.
8. Exit code 0 from a run means that at least one load was judged, and that every load passed.
9. Every warm minute is in exactly one spell, so a probe's spells, shown or not, add up to its Warm
   time.
10. A probe's extra is exactly what it would have saved had each warm minute been at `range_high`.
11. Neither `--spells` nor the threshold for hidden spells changes a verdict.
12. No load is ever judged on a table that starts above its product's range.
13. Within the limits that README.md gives, no row of a CSV file is ever lost inside another row's cell.

## Other rules
These are the ones that neither SPEC.md nor README.md gives.

### The CSV files
- A mistake in a CSV file stops the run before any verdict. That includes a load or a product that's
  listed twice, an unknown product, a product with no table, a table with no product and a row of
  nothing but commas or spaces. Empty lines are skipped.
- CSV columns may come in any order. Other columns are ignored whatever their names, but a used one
  that's there twice is refused. Spaces around a name or a value are ignored too, unless they're
  outside its quotes.
- Temperatures have at most one decimal place. Rates have three, and run from 0 to 1,000,000.
- A table is refused if it repeats a temperature, or if its rate falls as it gets warmer. For produce
  that's hurt by chilling, set `freezes_at` to where that harm begins.
- A cell that could hide a row is looked for in the header too, and down to the first row that isn't
  valid CSV. It's reported before the other mistakes in its file. A lone CR counts as a line break, and
  unused columns count toward a whole row.
- A table that starts above its product's range is reported on that product's line, after any other
  mistake in the products or the tables.
- A list with no loads is reported after any other mistake in the three files, and before a missing
  loggers' folder.

### Loggers
- A logger's path may be relative to the loggers' folder, or absolute. An absolute one may reach the
  folder, or anything in it, by any links, and so may `--loggers`. If it has `..` as a part, or leads
  out of that folder, even by a link, that logger is unreadable, and standard error may say that a read
  was denied. An absolute path that doesn't begin as the folder's does is judged only by where it ends,
  so that one may leave the folder by a link and come back by another.
- A dump with any damage is unreadable as a whole, and has no old verdict. So is one that crashes the
  C module or doesn't fit in memory, and then the details go to standard error.

### Judging
- A trip is widened to whole minutes, and a reading at either end of that counts. So an arrival at
  06:00:01 takes in the reading at 06:01. A trip can't start before 1970.
- Readings from outside the trip are left out of the new verdict, however near its ends they are. So a
  silence from 05:31 to 06:29 passes a gap of 30 minutes, if the load left at 06:00.
- The old verdict averages across all probes, and rounds to a tenth before it compares.
- A rate between two rows is rounded up to a thousandth. Frozen minutes age like any others.
- A probe with no readings from the trip is all unknown, even if the trip is shorter than the gap.
- 85.0 C is a glitch even for a product whose table or range goes that high.

### The report
- Times are in UTC, and losses are rounded up to a whole minute. But if the allowed loss has part of a
  minute, it and the loss beside it are exact, as in 2h00.6m.
- "Shelf life used" is that of the probe that lost the most. It's marked "at least" if any probe has
  unknown minutes or read warmer than the table goes.
- Of stretches that tie, the longest is shown, and then the earliest. So if the probe that lost the most
  was steady, the whole trip is shown, even though a colder probe had a sharp spell.
- A probe that gave only glitches during the trip "has no readings from the trip", and its glitches
  are counted in the next sentence. The count has no commas, as in "1200 glitches".
- Extras are added and compared exactly, and always printed rounded up to a whole minute. So the printed
  parts may add up to more than the printed total, and a load that shows just the threshold may be
  under it.
- "Others" appears only if some spells are shown and some aren't.
- Only an unknown minute of the trip makes the spell beside it cost "at least". The trip's ends don't.
- A spell counts even if its extra is nothing, as where the table is flat. A threshold of 0 lists every
  load that the mean accepted and that has a spell, and none that has no spell.
- In the list of hidden spells, loads that tie keep their order from the list of loads. "Reached" is the
  probe's Warmest, which may be a reading that's charged for no minutes.
