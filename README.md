# shelf-life

This command tells a refrigerated fleet which of its loads of produce to accept. The fleet used to
accept a load if its mean temperature was in range, but a few warm hours can age produce more than
several cold days. So this program adds up the shelf life that each load lost in transit, and gives a
new verdict beside the old one. It also lists the loads that hid a warm spell behind a good average.

## The words it uses
A **load** is one shipment of a product, and its **trip** runs from its departure to its arrival. It
travels with a **logger**, which records the temperature at one or more sensors, called **probes**. The
file that's copied off a logger is a **dump**.

Each product has an **aging table**, which gives a **rate** for each temperature. That's the hours of
shelf life that are lost in one hour. A probe's **loss** is what those rates add up to over the trip.
Each product also has a range of temperatures, a freezing point, an allowed loss and an **allowed gap**,
which is the longest that a probe may go without a reading. The minutes of a longer silence are
**unknown**, and all other minutes are **measured**.

A minute is **warm** if it's above `range_high`, the top of the product's range. A **spell** is a whole,
unbroken run of warm minutes at one probe. Its **extra** is what those minutes lost, less what they'd
have lost at `range_high`. A product's **threshold** is how much extra is worth listing a load for. The
**costliest stretch** is the unbroken run of measured time that lost the most beyond the probe's own
average rate, at the probe that lost the most.

Some probes record exactly 85.0 C when they restart. That's an error code, so such a reading is called
a **glitch**, and the new verdict leaves it out.

The **old verdict** accepts a load if the mean of its dump is in the product's range. It comes from the
fleet's older C module in legacy/, which also decodes the dumps. The new verdict is one of these three:

| Verdict | When it's given |
|-|-|
| REJECT | A probe lost more than is allowed, or had a reading at or below freezing. |
| REVIEW | Otherwise, a probe has unknown minutes or read warmer than the table goes, or the logger can't be read. |
| PASS | None of that happened. |

## Running it
You need Stet and a C compiler. From the top of this project, these commands build the program and
judge one made-up load:

    stet build
    tmp/main sample/one-load.csv --products sample/products.csv --aging sample/aging.csv --loggers sample/loggers

The program prints this report. The old verdict accepted the load, but a warm spell at probe 2 used up
more shelf life than it could spare.

    S-102 (strawberries): REJECT
      Trip: 2027-01-04 06:00 to 2027-01-06 18:00 UTC, 60h00m
      Old verdict: accept, on a mean of 2.7 C
      Shelf life used: 105h24m at probe 2, of 96h00m allowed
      Costliest stretch: 2027-01-05 12:15 to 2027-01-05 17:00 UTC, up to 22.0 C, cost 37h01m in 4h45m
      Probe 2 used more shelf life than is allowed.
      Probe     Used  Measured  Unknown   Warm  Frozen  Coldest  Warmest
          1   67h12m    60h00m    0h00m  0h00m   0h00m    0.6 C    2.0 C
          2  105h24m    60h00m    0h00m  4h45m   0h00m    1.2 C   22.0 C
      Warm spells at probe 2: 1, cost 29h13m extra in 4h45m, which put it over the limit
        2027-01-05 12:15 to 2027-01-05 17:00 UTC, up to 22.0 C, cost 29h13m extra in 4h45m

    Verdicts compared:
      Old verdict  PASS  REVIEW  REJECT
      accept          0       0       1
      reject          0       0       0
      unreadable      0       0       0

    Loads that hid a warm spell behind a good average: 1
      S-102 (REJECT): the mean was 2.7 C, but probe 2 was warm for 4h45m and reached 22.0 C, which cost 29h13m extra

With sample/loads.csv in place of sample/one-load.csv, it judges six loads and prints
[sample/report.txt](sample/report.txt). If you move the program, keep the folder main.foreign beside it.

It exits with 0 if every load passes, 1 if any doesn't, 2 for bad input and 3 if output was lost. A
list with no loads is bad input. The first three of these inputs are CSV files with a header:

| Input | What it has |
|-|-|
| The list of loads | Each row has a `load`, its `product`, when it `departed` and `arrived` (as in 2027-01-04T06:00:00Z, or with an offset), and its `logger`, which is the name or absolute path of a dump in the loggers' folder. |
| `--products` | Each row has a `product`, its `range_low` and `range_high`, `freezes_at`, `allowed_loss_hours` and `allowed_gap_minutes`. You may add `hidden_spell_hours`, which is the threshold. |
| `--aging` | Each row has a `product`, a temperature in `celsius` and its `rate`. |
| `--loggers` | This folder has the dumps, in the format that [legacy/tlog.h](legacy/tlog.h) describes. |
| `--spells` | This is how many spells to show at each probe, from 0 to 1000. It's 3 if you don't say. |

## What's proved
`stet prove` shows that these hold for any readings that the C module returns, and any table, limits
and trip, provided that they fit in memory. It measures the code against
[src/minutes.stet](src/minutes.stet), which states the rules for each minute from the readings alone.

Throughout, a loss is that of the measured minutes, since unknown ones are charged nothing. The proofs
start from what the CSV readers and the C module return, which includes the old verdict. They stop at
the verdicts and figures, and how those are written out is only tested.
- **Cold gives nothing back.** With the same readings, a later arrival never lowers a probe's loss.
  The one exception is a trip that ended during a silence. If arriving later takes that silence past
  the allowed gap, all of it becomes unknown. Even then, a rejected load never turns into a pass.
- **Every minute counts.** For each probe, the measured and unknown minutes add up to the trip's
  length. Each minute is unknown, or takes its temperature, as "How a load is judged" describes
  below. The loss is the sum of those minutes' rates, and the warm and frozen minutes are counted from
  them.
- **Glitches are left out.** No minute is charged at 85.0 C, and that's never a probe's Coldest or
  Warmest, or the highest temperature of a stretch or a spell. A probe's count of glitches is that of
  its 85.0 C readings from departure to arrival, both included.
- **Warm and cold last alike.** A reading is charged for the same minutes whether it's warm or cold.
- **Rates follow the table.** A rate is a row's own, or the straight line between two rows rounded up,
  or past either end the nearest row's. A warmer temperature never has a lower one.
- **No load is judged on a table that starts above its product's range.** Every product that's read
  has a row at or below its `range_high`. That all other tables are taken is only tested.
- **Harm is rejected.** A decoded load is rejected exactly when a probe read freezing during the trip,
  or lost more than is allowed.
- **Doubt never passes.** A load never passes if a probe has an unknown minute, was silent for longer
  than the allowed gap, or read warmer than its table goes. Only what's within the trip counts, and
  time with only glitches is silent. If its logger wasn't read and decoded, it's held for review.
- **Any other load passes,** if each of its probes has a reading from the trip.
- **The stretch is the costliest.** It's from the probe that lost the most, or the first of those that
  tie. Its cost and highest temperature are those of its own minutes, which are all measured. No other
  run of that probe's measured minutes lost more beyond its average rate. That average is rounded up to
  a thousandth, which can change the choice, most of all if a table's rates are tiny.
- **Every warm minute is in exactly one spell,** so a probe's spells add up to its Warm time. Each is a
  whole run of warm minutes, with their extra and their highest temperature. It's marked "at least"
  exactly when it's next to an unknown minute or was warmer than the table goes.
- **The extra is what staying in range would have saved.** A probe's extra is exactly its loss, less
  what it would have lost had each warm minute been at `range_high`. No spell's extra is negative.
- **The costliest spells are chosen.** Asked for N of a probe's spells, it chooses the N with the most
  extra, or all if there are fewer, and puts them in time order. Of those that tie, it takes the
  earlier. Every other spell is among the rest, once.
- **Hidden warm spells.** A decoded load counts as hiding one exactly when the old verdict accepted
  it, and a probe has spells that reach the threshold, put it over the limit or go past the table. Of
  those probes, the one with the most extra is picked, or the first of those that tie.
- **Neither `--spells` nor the threshold changes a verdict.** A decoded load's verdict comes from its
  dump, trip and product alone, and is the same for any threshold.
- **Every load is judged once.** Each load that was read from the list is judged on its own logger,
  trip and product, and an unreadable logger skips no other load. Working out a decoded load's verdict
  can't overflow or panic. If that's refused memory, the load is held for review.
- **The exit code** is 0 exactly when at least one load was judged, every load passed and the whole
  report was written. (`--help` exits with 0 too.)
- **A dump's size is limited.** Each logger's file is read with a limit of 10,000,000 bytes, and the C
  module is never given more. Whatever is read within that limit is passed to it.

## What's checked at run time
The C module runs in a sandbox, with a new process for each dump. The program checks that the readings
that it returns are in range and in time order, and that there's at least one probe. If they weren't,
that load would be held for review, as it is when the module crashes.

## What's only tested
`stet test --scripts` runs the tests. They cover these things, which aren't proved:
- The totals and verdicts are compared with a plain minute-by-minute model, on generated dumps, tables,
  gaps and limits. That's the only check of which of two equally costly stretches is shown.
- The C module and the old verdict are tested, and the module is also run under sanitizers.
- A file at the size limit is decoded, and refusing a larger one takes no more memory than reading one
  at the limit.
- The run goes on after a dump has crashed the C module or been refused memory, and writing the report
  and its summary doesn't crash it.
- A load's verdict is the same wherever it's listed, even when memory is limited.
- Tests cover reading the CSV files and `--spells`, working out a missing threshold, rounding a trip to
  whole minutes, and finding and opening each logger's file, with or without links in its path.
- Stray quotes lose no row of a CSV file, within the limits under "Slips that are refused". That's
  tried on a small file, with every pair of ditto marks, every set of them in two rows, and generated
  quotes.
- Tests cover the report's text, with its reasons, longest silences, notices of glitches and lines for
  spells, and the rounding and "at least" of their sums. They also cover the summary's counts, its list
  and that list's order, and the exit codes 2 and 3.

## Limits to know about
- A logger's socket with no probe in it looks like a silent probe, so it holds every load on that
  logger for review, unless the load is rejected. There's no way to say that a socket is unused.
- One stray cold reading rejects a load, even if it's an error code such as -127.0 C.
- Glitches, or readings from outside the trip, can move the old mean out of range. That keeps the load
  off the list of hidden spells.
- If the costliest stretch was warmer than the table goes, it may have cost more than it says.
- A blank `arrived` stops the whole run, so leave out a load that's still on the road.
- A misspelled `hidden_spell_hours` column is ignored, so the default threshold is used.
- An arrival of 9999-12-31T23:59:59Z is printed a day early. The trip's length and verdict are right.
- A logger's file may have up to 10,000,000 bytes. A larger one is unreadable, whatever it holds, so its
  load is held for review with no old verdict, and the run goes on.
- A dump is decoded again for each load that names it, so many loads on one long dump are slow.

**Time.** A year of four probes that read every minute takes about 0.3 s. A dump at the size limit
takes about 0.4 s, or 0.7 s if every other reading is a spell. Starting the C module's process for each
load has been measured at 0.5 to 1.8 ms, so 100,000 small loads take from 50 s to three minutes.

**Memory.** That year takes about 90 MB. Memory grows with the largest dump, by 35 to 140 bytes a
reading, and with the CSV files, so that 100,000 loads take 50 MB. Measured by hand, a run of 440 dumps
at the size limit leveled off at 260 MB, and each takes another 240 MB in the C module's process. With
a spell at every other reading, 90 of them took 290 MB. The longest report on one load, with
`--spells 1000`, is about 22 MB. The list of loads and the summary are kept in the program's own memory.
So if you limit that with the variable `STET_MEMORY`, a longer list leaves a little less room for each
dump.

## How a load is judged
Each probe is added up by itself. A minute takes the probe's latest reading of the trip at or before
the minute's start, so uneven sampling is weighted by time, and it costs the table's rate for that
temperature. Minutes before the first reading of the trip take that first one. If a probe goes longer
than the allowed gap without a reading, even at the start or the end of the trip, all of that silence
is unknown, and no loss is guessed for it. Minutes at or below `freezes_at` are frozen.

Nobody knows when the temperature changed between two readings, so **a change is seen up to one
sampling interval late,** whether it's a rise or a fall. A reading may be charged for no minutes, as
when it's taken at the arrival or just before a silence that's too long. It still counts for Coldest
and Warmest, for freezing and for passing the table's end, but it makes no warm spell.

## Glitches
The new verdict leaves glitches out for every product. The last real reading of the trip carries on
through one, or if there's none yet, the first one reaches back. A glitch doesn't count for Coldest,
Warmest or passing the table's end. Elsewhere on this page, the readings that a load is judged on are
the real ones. The old verdict and its mean still take in glitches too.

Each probe's glitches in the trip are counted in a sentence, which is only a notice:

    Probe 2 had 3 glitches, which were left out.

But **a glitch doesn't break a silence.** If the real readings on either side are further apart than
the allowed gap, the time between them is unknown, and the load can't pass.

## Warm spells
The report sums each probe's spells, and says if they put it over the limit. Then it shows those with
the most extra in time order, and sums the others. A spell cost "at least" its extra if it's next to an
unknown minute or was warmer than the table goes, and so does any sum that includes it.

Whatever its verdict, a load is listed as hiding a warm spell if the old verdict accepted it, and some
probe has spells that do any of these:
- cost `hidden_spell_hours` of extra or more in all. If that's missing or blank, it's a twentieth of
  the allowed loss;
- put that probe over the limit;
- have a minute that's warmer than the table goes.

The list runs from the most extra to the least.

## Slips that are refused
These are bad input, so the run exits with 2 and gives no verdicts.

**A table that starts above its product's range.** A table's coldest row has to be at or below the
product's `range_high`, even if no load has that product. That catches most tables typed in Fahrenheit.
It misses one whose coldest figure is still at or below `range_high`, such as a table from 0 F for a
range that ends at 4 C. It also refuses a sound table that only covers warmer temperatures, so give
that one a row at `range_high` or colder.

**A cell that could hide a row.** All that's between two stray quotes, such as ditto marks on two rows
running, is valid CSV for one cell. So in any of the three files, a cell is refused if it has both a
line break and enough commas to be a whole row, such as five or more in a file of six columns. The
message gives the line where its row begins. Ditto marks in several columns share those commas out, so
a row's cells that both begin and end with a comma or a line break are also counted as one.

That can miss a swallowed row that was short of cells, quotes in the header that change how many columns
the file seems to have, or four or more quotes that touch text and so read as two sound notes. It also
refuses a real note of several lines with that many commas, so put such a note on one line.

## Changing it
[NOTES.md](NOTES.md) has the rules that must always hold, and the finest ones, which this page leaves
out. src/main.stet reads the files. For each probe, exposure.stet adds up the trip, and then
verdict.stet judges the load and hiding.stet decides whether it hid a spell. report.stet and
summary.stet write the output.

A module's tests are beside it. Tests of whole runs are in src/main.tests and, by subject, in
src/scenes/. The scripts in test/ try the built program.
