# shelf-life

Judges refrigerated loads by the shelf life that they lost in transit, compares that with the
fleet's old verdict on the mean temperature, and shows which loads hid a warm spell behind a good
average. The older C module in legacy/ still decodes the loggers and gives the old verdict. It runs
in a sandbox, with a new process for each dump.

## Running it
The build needs a C compiler. Keep the folder main.foreign beside the program.

    stet build
    tmp/main sample/loads.csv --products sample/products.csv --aging sample/aging.csv --loggers sample/loggers

That prints [sample/report.txt](sample/report.txt). This is one of its six made-up loads:

    S-102 (strawberries): REJECT
      Trip: 2027-01-04 06:00 to 2027-01-06 18:00 UTC, 60h00m
      Old verdict: accept, on a mean of 2.7 C
      Shelf life used: 105h24m at probe 2, of 96h00m allowed
      Costliest stretch: 2027-01-05 12:15 to 2027-01-05 17:00 UTC, up to 22.0 C, cost 37h01m in 4h45m
      Probe 2 used more shelf life than is allowed.
      Probe     Used  Measured  Unknown   Warm  Frozen  Coldest  Warmest
          1   67h12m    60h00m    0h00m  0h00m   0h00m    0.6 C    2.0 C
          2  105h24m    60h00m    0h00m  4h45m   0h00m    1.2 C   22.0 C
      Warm spells at probe 2: 1, cost 29h13m extra in 4h45m, which put it over the limit
        2027-01-05 12:15 to 2027-01-05 17:00 UTC, up to 22.0 C, cost 29h13m extra in 4h45m

It exits with 0 if every load passes, 1 if any doesn't, 2 for bad input and 3 if output was lost. A
list with no loads is bad input.

| Input | What it has |
|-|-|
| LOADS | `load`, `product`, `departed` and `arrived` (as in 2027-01-04T06:00:00Z, or with an offset), and `logger`, the name or absolute path of a dump in the loggers' folder |
| `--products` | `product`, the old range for the mean (`range_low`, `range_high`), `freezes_at`, `allowed_loss_hours`, `allowed_gap_minutes` and, if you like, `hidden_spell_hours` |
| `--aging` | `product`, `celsius` and `rate`, the hours of shelf life lost in one hour at that temperature |
| `--loggers` | The dumps, in the format that [legacy/tlog.h](legacy/tlog.h) describes |
| `--spells` | How many warm spells to show at each probe, from 0 to 1000. It's 3 if you don't say |

A logger's file may have up to 10,000,000 bytes. A larger one is unreadable, whatever it holds, so its
load is held for review with no old verdict, and the run goes on.

## Slips that are refused
These are bad input, so the run exits with 2 and gives no verdicts.

**A table that starts above its product's range.** A table's coldest row has to be at or below the
product's `range_high`, even if no load has that product. That catches most tables typed in Fahrenheit.
It misses one whose coldest figure is still at or below `range_high`, such as a table from 0 F for a
range that ends at 4 C. It also refuses a sound table that only covers warmer temperatures, so give
that one a row at `range_high` or colder.

**A cell that could hide a row.** All that's between two stray quotes, such as ditto marks on two rows
running, is valid CSV for one cell. So in any of the three files, a cell is refused if it has both a
line break and enough commas to be a whole row, such as five or more in a file of six columns. The
message gives the line where its row begins. Ditto marks in several columns share those commas out, so
a row's cells that both begin and end with a comma or a line break are also counted as one.

That can miss a swallowed row that was short of cells, quotes in the header that change how many columns
the file seems to have, or four or more quotes that touch text and so read as two sound notes. It also
refuses a real note of several lines with that many commas, so put such a note on one line.

## How a load is judged
Each probe is added up by itself. A minute takes the probe's latest reading of the trip at or before
the minute's start, so uneven sampling is weighted by time, and it costs the table's rate for that
temperature. Minutes before the first reading of the trip take that first one. If a probe goes longer
than the allowed gap without a reading, even at the start or the end of the trip, all of that silence
is unknown, and no loss is guessed for it. Minutes above `range_high` are warm, and those at or below
`freezes_at` are frozen.

Nobody knows when the temperature changed between two readings, so **a change is seen up to one
sampling interval late,** whether it's a rise or a fall. A reading may be charged for no minutes, as
when it's taken at the arrival or just before a silence that's too long. It still counts for Coldest
and Warmest, for freezing and for passing the table's end, but it makes no warm spell.

| Verdict | When |
|-|-|
| REJECT | A probe lost more than is allowed, or had a reading at or below freezing |
| REVIEW | Otherwise, if a probe has unknown minutes or read warmer than the table goes, or the logger can't be read |
| PASS | Otherwise |

The costliest stretch is the unbroken run of measured time that lost the most beyond the probe's own
average rate, at the probe that lost the most.

## Glitches
Some probes record exactly 85.0 C when they restart. That's an error code, so for every product such a
reading is a **glitch**, and the new verdict leaves it out. The last real reading of the trip carries
on through it, or if there's none yet, the first one reaches back. It doesn't count for Coldest,
Warmest or passing the table's end. Elsewhere on this page, the readings that a load is judged on are
the real ones. The old verdict and its mean still take in glitches too.

Each probe's glitches in the trip are counted in a sentence, which is only a notice:

    Probe 2 had 3 glitches, which were left out.

But **a glitch doesn't break a silence.** If the real readings on either side are further apart than
the allowed gap, the time between them is unknown, and the load can't pass.

## Warm spells
A spell is a whole, unbroken run of warm minutes at one probe. Its **extra** is what those minutes
lost, less what they'd have lost at `range_high`. The report sums each probe's spells, and says if
they put it over the limit. Then it shows those with the most extra in time order, and sums the
others. A spell cost "at least" its extra if it's next to an unknown minute or was warmer than the
table goes, and so does any sum that includes it.

Whatever its verdict, a load is listed as hiding a warm spell if the old verdict accepted it, and some
probe has spells that do any of these:
- cost `hidden_spell_hours` of extra or more in all. If that's missing or blank, it's a twentieth of
  the allowed loss;
- put that probe over the limit;
- have a minute that's warmer than the table goes.

The list runs from the most extra to the least. [NOTES.md](NOTES.md) has the finer rules.

## What's proved
These hold for any readings that the decoder returns, and any table, limits and trip, provided that
they fit in memory. The claims measure the code against [src/minutes.stet](src/minutes.stet), which
states the rules for each minute from the readings alone.

Throughout, a loss is that of the measured minutes, since unknown ones are charged nothing. The proofs
start from what the CSV readers and the C module return, which includes the old verdict. They stop at
the verdicts and figures, and how those are written out is only tested.
- **Cold gives nothing back.** With the same readings, a later arrival never lowers a probe's loss.
  The one exception is a trip that ended during a silence. If arriving later takes that silence past
  the allowed gap, all of it becomes unknown. Even then, a rejected load never turns into a pass.
- **Every minute counts.** For each probe, the measured and unknown minutes add up to the trip's
  length. Each minute is unknown, or takes its temperature, as described above. The loss is the sum of
  those minutes' rates, and the warm and frozen minutes are counted from them.
- **Glitches are left out.** No minute is charged at 85.0 C, and that's never a probe's Coldest or
  Warmest, or the highest temperature of a stretch or a spell. A probe's count of glitches is that of
  its 85.0 C readings from departure to arrival, both included.
- **Warm and cold last alike.** A reading is charged for the same minutes whether it's warm or cold.
- **Rates follow the table.** A rate is a row's own, or the straight line between two rows rounded up,
  or past either end the nearest row's. A warmer temperature never has a lower one.
- **No load is judged on a table that starts above its product's range.** Every product that's read
  has a row at or below its `range_high`. That all other tables are taken is only tested.
- **Harm is rejected.** A decoded load is rejected exactly when a probe read freezing during the trip,
  or lost more than is allowed.
- **Doubt never passes.** A load never passes if a probe has an unknown minute, was silent for longer
  than the allowed gap, or read warmer than its table goes. Only what's within the trip counts, and
  time with only glitches is silent. If its logger wasn't read and decoded, it's held for review.
- **Any other load passes,** if each of its probes has a reading from the trip.
- **The stretch is the costliest.** It's from the probe that lost the most, or the first of those that
  tie. Its cost and highest temperature are those of its own minutes, which are all measured. No other
  run of that probe's measured minutes lost more beyond its average rate. That average is rounded up to
  a thousandth, which can change the choice, most of all if a table's rates are tiny.
- **Every warm minute is in exactly one spell,** so a probe's spells add up to its Warm time. Each is a
  whole run of warm minutes, with their extra and their highest temperature. It's marked "at least"
  exactly when it's next to an unknown minute or was warmer than the table goes.
- **The extra is what staying in range would have saved.** A probe's extra is exactly its loss, less
  what it would have lost had each warm minute been at `range_high`. No spell's extra is negative.
- **The costliest spells are chosen.** Asked for N of a probe's spells, it chooses the N with the most
  extra, or all if there are fewer, and puts them in time order. Of those that tie, it takes the
  earlier. Every other spell is among the rest, once.
- **Hidden warm spells.** A decoded load counts as hiding one exactly when the old verdict accepted
  it, and a probe has spells that reach the threshold, put it over the limit or go past the table. Of
  those probes, the one with the most extra is picked, or the first of those that tie.
- **Neither `--spells` nor the threshold changes a verdict.** A decoded load's verdict comes from its
  dump, trip and product alone, and is the same for any threshold.
- **Every load is judged once.** Each load that was read from the list is judged on its own logger,
  trip and product, and an unreadable logger skips no other load. Working out a decoded load's verdict
  can't overflow or panic. If that's refused memory, the load is held for review.
- **The exit code** is 0 exactly when at least one load was judged, every load passed and the whole
  report was written. (`--help` exits with 0 too.)
- **A dump's size is limited.** Each logger's file is read with a limit of 10,000,000 bytes, and the C
  module is never given more. Whatever is read within that limit is passed to it.

## What's checked at run time
- The readings that the C module returns are in range and in time order, and there's at least one
  probe. If they weren't, that load would be held for review, as it is when the module crashes.

## What's only tested
- Which of two equally costly stretches is shown. That's compared with a plain minute-by-minute model,
  as are the totals and verdicts, on generated dumps, tables, gaps and limits.
- That leaving glitches out changes nothing in the report of a load that has none in its trip.
- The C module, also under sanitizers, and the old verdict.
- That a file at the limit is decoded, and that refusing a larger one takes no more memory than
  reading one at the limit.
- That the run goes on after a dump has crashed the C module or been refused memory, and that writing
  the report and its summary can't crash it.
- That a load's verdict is the same wherever it's listed, even when memory is limited. But the list of
  loads and the summary are kept in the program's own memory, so under `STET_MEMORY` a longer list
  leaves a little less room for each dump.
- Reading the CSV files and `--spells`, working out a missing threshold, rounding a trip to whole
  minutes, and finding and opening each logger's file, with or without links in its path.
- That stray quotes lose no row of a CSV file, within the limits given above. That's tried on a small
  file, with every pair of ditto marks, every set of them in two rows, and drawn quotes.
- The report's text, with its reasons, longest silences, notices of glitches and lines for spells, and
  the rounding and "at least" of their sums. The summary's counts, its list and that list's order, and
  the exit codes 2 and 3.
- Size. A year of four probes that read every minute takes about 0.3 s and 90 MB. Memory grows with
  the largest dump, by 35 to 140 bytes a reading, and with the CSV files: 100,000 loads take 50 MB.
  Starting the C module takes about 0.5 ms for each load, so those take about 50 s. A dump at the limit
  takes about 0.4 s. Measured by hand, a run of 440 of those leveled off at 260 MB, and each takes
  another 240 MB in the C module's process. If every other reading is a spell, such a dump takes
  about 0.7 s, and 90 of them took 290 MB. The longest report on one load, with `--spells 1000`, is
  about 22 MB.
