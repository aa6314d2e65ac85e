# Reviews
The findings are as their reviewers wrote them. This is what has come of them since, and any that isn't
listed here is still open.

| Review | Finding | Now |
|-|-|-|
| First | Bug 1, a logger's absolute path through a link | Mended |
| First | Bug 2, two unused columns with the same name | Mended |
| First | For the owner 1, a glitch can hold a good load | Settled: a glitch doesn't break a silence |
| First | For the owner 6, two slips in a CSV file | The ditto marks are mended, and are now refused. A misspelled `hidden_spell_hours` is still ignored |
| Second | Bug 1, one load's dump costs the next its verdict | Mended |
| Second | For the owner 1, a table that starts above the range | Mended: it's refused |

## 2027-01-09, after glitches were left out (51c2b1a)
I found no wrong loss or verdict for a load whose logger was read. There are three small bugs, and
none of them passes a load.

### What I tried
- 8,000 random loads with glitches, silences, ties and odd tables. Each report matched a separate
  minute-by-minute model, line for line.
- CSV files with a BOM, odd line ends, quotes, spaces, repeats and control characters, and times and
  numbers at their limits.
- Loggers reached through links, replaced during a run, cut short or damaged at each byte, and 30
  crashes of the C module in one run. Also pipes for input, and a full disk for output.
- Dumps near the size limit with 32 MB to 320 MB of memory, and 100,000 loads. No dump cost another
  load its verdict. The slowest dump took 4 s, with 255 probes and a table of 1,001 rows.

### Bugs, worst first
1. **A logger that's in the loggers' folder is called outside it, if its absolute path goes through a
   link above that folder.** From the project's top:

       ln -s "$PWD/sample" tmp/linked && cd tmp/linked
       (head -1 loads.csv; grep S-101 loads.csv | sed "s|steady|$PWD/loggers/steady|") > ../tmp/one.csv
       ../tmp/main ../tmp/one.csv --products products.csv --aging aging.csv --loggers loggers

   S-101 should PASS. NOTES.md allows an absolute path, and this one has no `..` and never leaves the
   folder. It does pass with `--loggers "$PWD/loggers"`. But here it's held for REVIEW, as "it isn't a
   name inside the loggers' folder". So is frozen.tlog, which should be rejected.
2. **Two unused columns with the same name stop the run.** Add `,note,note` to the header of
   sample/loads.csv, and `,a,b` to each row. That should give sample/report.txt, since NOTES.md says
   that other columns are ignored. The program judges nothing, and exits with 2: "two columns have the
   same name, on line 1". So does a header that ends in `, , `, though one that ends in `,,` is taken.
3. **An arrival of `9999-12-31T23:59:59Z` is printed a day early.** Exports often use that for "not
   yet". Widened to a whole minute it's 10000-01-01 00:00, but the Trip line says "to 9999-12-31 00:00
   UTC". The trip's length and the verdict are right.

### For the owner to decide
These look deliberate, but could hurt. Each was run with the sample's strawberries, whose gap is 30
minutes.
1. **A glitch can still hold a good load,** which is the open question in NOTES.md. 48 hours at 1.0 C
   is held, as "silent for 0h40m", after one glitch among readings 20 minutes apart, or three in a row
   10 minutes apart. The ticket says that the last real reading carries on.
2. **Time that turns unknown is free, so REJECT can become REVIEW.** Read every 20 minutes, 48 hours at
   1.0 C with 3h40m at 25.0 C uses 105h31m, and is rejected. If every other warm reading is a glitch,
   it's held with "at least 56h21m", and 0h20m warm. A later arrival inside a long silence does the same.
3. **One glitch can take a load off the list of hidden spells.** 48 hours at 3.2 C with two at 20.0 C,
   read every 10 minutes, passes and is listed with 15h44m extra. One glitch lifts the old mean from 3.9
   to 4.2 C, so it passes and isn't listed. Warm readings from after the arrival can do the same.
4. **What happens at a trip's ends can pass without a remark.** A load passes with -5.0 C read 29 minutes
   before it left, and then nothing until 29 minutes after, which is a silence of 58. One whose reading
   at the arrival is 29.0 C passes too, with no warm spell.
5. **A socket with no probe in it holds every load** from that logger, as "Probe 2 has no readings from
   the trip". There's no way to say that it's unused.
6. **Two slips in a CSV file go unnoticed.** A ditto mark (`"`) in a notes column on two rows running is
   valid CSV for one long cell, so the second load is never judged, and the run can exit with 0. A
   misspelled `hidden_spell_hours` column is ignored, so the default threshold is used.

## 2027-01-09, a second look at the same code (dae9b1f)
There are two more bugs, both with large dumps, and neither passes a load. The three above are still
open, since no code has changed.

### What I tried
- Whether a load's verdict depends on those before it: 100 loads on 11 dumps of mixed sizes, compared
  with each dump alone, with no memory limit and with limits on each of the two processes. Also the
  longest report, with as little as 24 MB.
- Many loads on one dump, 20,000 products, 16,000 unused columns, and the largest rate, limit, gap and
  trip all at once.
- Loggers with odd names, and ones that are pipes, sockets, folders or loops of links. Loggers' folders
  with odd names, and with the CSV files inside them.
- Other ways to write times, numbers and options. The sample's CSV files cut short at each byte, two
  lists joined, other encodings, and the report fed back in.
- Starting it through a link, with no environment, with closed streams and without main.foreign.
  Signals in the middle of a run, and a pause of 40 s.

### Bugs, worst first
1. **If the C module's memory is limited, one load's dump can cost the next load its verdict.** That
   breaks rule 8 in NOTES.md. Each of these sound dumps is a year of four probes, or 6.3 MB. From the
   project's top, after `stet build`:

       cd tmp && cp -R ../sample/. . && python3 -c '
       from make_loggers import *
       for name, t in ("good", 10), ("icy", -30):
           Path("loggers", name).write_bytes(dump(4, ((DEPARTED + m, [t] * 4) for m in range(525600))))'
       (head -1 loads.csv; sed -n 's/steady.tlog/good/p; s/warm-spell.tlog/icy/p' loads.csv) > two.csv
       STET_FOREIGN_MB=200 ./main two.csv --products products.csv --aging aging.csv --loggers loggers

   S-102 froze, so it should be rejected. Under the same limit it is, if it's listed alone, first, or
   after a small dump. But here it's held for REVIEW, as "icy: decoding it crashed". With the rows
   swapped, the good load is held instead. Each of those happened 10 times in 10. This pair fits in
   210 MB, but longer lists fail with more. With 400 MB, 7 of the 100 mixed loads were unreadable,
   though each was read when alone. I didn't see it with 512 MB, with no limit, or with `STET_MEMORY`.
2. **Loads that share a long dump take minutes, where seconds would do.** Take a truck whose logger holds
   a year of four probes, read every minute. List 120 trips of 48 hours, three days apart, with 10 loads
   on each, all naming that dump. The run takes 209 s. With the dump cut into one file for each trip,
   the very same report takes 1.3 s. Such input is allowed: NOTES.md provides for readings from outside
   the trip, and README.md gives the time for a dump of this size.

### For the owner to decide
These look deliberate, but could hurt. Each was run with the sample's strawberries, read every 10
minutes for 48 hours.
1. **A table that starts far above the product's range is taken, and can pass a spoiled load.** With
   Fahrenheit typed under `celsius` (rates of 1, 3.2 and 20 at 32, 50 and 86), a whole trip at 25.0 C
   uses 48h00m and passes, with exit code 0. The old verdict rejects it. A reading that's warmer than the
   table holds a load, but one that's colder gets no remark.
2. **Damage from long before the trip hides what happened in it.** A load with two hours at -3.0 C is
   rejected. If its logger wrote one minute twice, a month earlier, it's only held, and the freeze isn't
   shown, though the checksum is right.
3. **One stray cold reading rejects a good load outright.** That includes -127.0 C, which some probes
   give when they're unplugged. It also includes a reading taken 59 s after an arrival at 06:00:01.
4. **The costliest stretch can mislead.** With one probe steady at 3.9 C, and another at 0.0 C but for two
   hours at 20.0 C, it's the whole trip, "up to 3.9 C". And an hour at 45.0 C, past the table's end, "cost
   20h00m" with no "at least", though its spell has one.
5. **One unfinished row stops every verdict.** A load that's still on the road, with a blank `arrived`,
   ends the run with 2. So does a last row of `,,,,`, which spreadsheets often leave.
