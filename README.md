# shelf-life

Judges refrigerated loads by the shelf life that they lost in transit, compares that with the
fleet's old verdict on the mean temperature, and shows which loads hid a warm spell behind a good
average. The older C module in legacy/ still decodes the loggers and gives the old verdict. It runs
in a sandbox.

## Running it
The build needs a C compiler. Keep the folder main.foreign beside the program.

    stet build
    tmp/main sample/loads.csv --products sample/products.csv --aging sample/aging.csv --loggers sample/loggers

That prints [sample/report.txt](sample/report.txt). This is one of its six made-up loads:

    S-102 (strawberries): REJECT
      Trip: 2027-01-04 06:00 to 2027-01-06 18:00 UTC, 60h00m
      Old verdict: accept, on a mean of 2.7 C
      Shelf life used: 105h24m at probe 2, of 96h00m allowed
      Costliest stretch: 2027-01-05 12:15 to 2027-01-05 17:00 UTC, up to 22.0 C, cost 37h01m in 4h45m
      Probe 2 used more shelf life than is allowed.
      Probe     Used  Measured  Unknown   Warm  Frozen  Coldest  Warmest
          1   67h12m    60h00m    0h00m  0h00m   0h00m    0.6 C    2.0 C
          2  105h24m    60h00m    0h00m  4h45m   0h00m    1.2 C   22.0 C

It exits with 0 if every load passes, 1 if any doesn't, 2 for bad input and 3 if output was lost. A
list with no loads is bad input.

| Input | What it has |
|-|-|
| LOADS | `load`, `product`, `departed` and `arrived` (as in 2027-01-04T06:00:00Z, or with an offset), and `logger`, the name of a dump in the loggers' folder |
| `--products` | `product`, the old range for the mean (`range_low`, `range_high`), `freezes_at`, `allowed_loss_hours` and `allowed_gap_minutes` |
| `--aging` | `product`, `celsius` and `rate`, the hours of shelf life lost in one hour at that temperature |
| `--loggers` | The dumps, in the format that [legacy/tlog.h](legacy/tlog.h) describes |

A logger's file may have up to 10,000,000 bytes. A larger one is unreadable, whatever it holds, so its
load is held for review with no old verdict, and the run goes on.

## How a load is judged
Each probe is added up by itself. A minute takes the probe's latest reading of the trip at or before
the minute's start, so uneven sampling is weighted by time, and it costs the table's rate for that
temperature. Minutes before the first reading of the trip take that first one. If a probe goes longer
than the allowed gap without a reading, even at the start or the end of the trip, all of that silence
is unknown, and no loss is guessed for it. Minutes above `range_high` are warm, and those at or below
`freezes_at` are frozen.

Nobody knows when the temperature changed between two readings, so **a change is seen up to one
sampling interval late,** whether it's a rise or a fall. A reading may be charged for no minutes, as
when it's taken at the arrival or just before a silence that's too long. It still counts for Coldest
and Warmest, for freezing, for passing the table's end and for the list of hidden warm spells.

| Verdict | When |
|-|-|
| REJECT | A probe lost more than is allowed, or had a reading at or below freezing |
| REVIEW | Otherwise, if a probe has unknown minutes or read warmer than the table goes, or the logger can't be read |
| PASS | Otherwise |

The costliest stretch is the unbroken run of measured time that lost the most beyond the probe's own
average rate, at the probe that lost the most. [NOTES.md](NOTES.md) has the finer rules.

## What's proved
These hold for any readings that the decoder returns, and any table, limits and trip, provided that
they fit in memory. The claims measure the code against [src/minutes.stet](src/minutes.stet), which
states the rules for each minute from the readings alone.
- **Cold gives nothing back.** With the same readings, a later arrival never shows a lower loss at a
  probe, unless the earlier arrival falls inside a silence that goes on past the allowed gap. All of
  that silence is unknown, so its first minutes no longer count. Even then, a load that would have
  been rejected earlier never passes.
- **Every minute counts.** For each probe, the measured and unknown minutes add up to the trip's
  length. Each minute is unknown, or takes its temperature, as described above. The loss is the sum of
  those minutes' rates, and the warm and frozen minutes are counted from them.
- **Warm and cold last alike.** If two probes read at the same times, and one is warm whenever the
  other isn't, their warm minutes add up to the measured minutes of one.
- **Rates follow the table.** A rate is a row's own, or the straight line between two rows rounded up,
  or past either end the nearest row's. A warmer temperature never has a lower one.
- **Doubt never passes.** A load never passes if, during the trip, a probe was silent for longer than
  the allowed gap, has any unknown minute, or read warmer than its table goes. If its logger wasn't
  read and decoded, it's held for review.
- **Harm is rejected.** A decoded load is rejected exactly when a probe read freezing during the trip,
  or lost more than is allowed. It passes if every probe has readings from the trip and none of these
  things happened.
- **The stretch is the costliest.** The report's line for it comes from the probe that lost the most,
  or the first of those that tie. Its cost and highest temperature are those of its own minutes, which
  are all measured. No other such stretch ran further ahead of that probe's average, whichever minutes
  it starts and ends on.
- **Hidden warm spells.** A decoded load counts as hiding one exactly when the old verdict accepted
  it, and a probe that read warm lost too much or read past the table. The one that lost the most is
  picked.
- **The exit code.** Once the options are accepted, it's 0 exactly when at least one load was judged,
  every load passed and every part of the report was written. (`--help` exits with 0 too.) Each load
  that was read from the list is judged once, on its own logger, trip and product, and an unreadable
  logger skips no other load. Judging a decoded dump can't overflow or panic. If it's refused memory,
  the load is held for review.
- **A dump's size is limited.** Each logger's file is read with a limit of 10,000,000 bytes, and the C
  module is never given more. Whatever is read within that limit is passed to it.

The proofs start from what the CSV readers and the C module return, and stop at the verdicts and
figures. How those are written out is only tested.

## What's checked at run time
- The readings that the C module returns are in range and in time order, and there's at least one
  probe. If they weren't, that load would be held for review, as it is when the module crashes.

## What's only tested
- Which of two equally costly stretches is shown. That's compared with a plain minute-by-minute model,
  as are the totals and verdicts, on generated dumps, tables, gaps and limits.
- The C module, also under sanitizers, and the old verdict.
- That a file at the limit is decoded, and that refusing a larger one takes no more memory than
  reading one at the limit.
- That the run goes on after a dump has crashed the C module or been refused memory.
- Reading the CSV files, rounding a trip to whole minutes, and finding and opening each logger's file.
- The report's text, with its reasons and longest silences, the summary's counts and list, and the
  exit codes 2 and 3.
- Size. A year of four probes that read every minute takes about 0.3 s and 90 MB. Memory grows with
  the largest dump, by 35 to 140 bytes a reading, and with the CSV files: 100,000 loads take 45 MB.
  A dump at the limit takes about 0.4 s. Measured by hand, a run of 440 of those leveled off at 260 MB,
  and another 650 MB in the C module's process.
