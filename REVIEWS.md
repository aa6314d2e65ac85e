# Reviews

## 2027-01-09, after glitches were left out (51c2b1a)
I found no wrong loss or verdict for a load whose logger was read. There are three small bugs, and
none of them passes a load.

### What I tried
- 8,000 random loads with glitches, silences, ties and odd tables. Each report matched a separate
  minute-by-minute model, line for line.
- CSV files with a BOM, odd line ends, quotes, spaces, repeats and control characters, and times and
  numbers at their limits.
- Loggers reached through links, replaced during a run, cut short or damaged at each byte, and 30
  crashes of the C module in one run. Also pipes for input, and a full disk for output.
- Dumps near the size limit with 32 MB to 320 MB of memory, and 100,000 loads. No dump cost another
  load its verdict. The slowest dump took 4 s, with 255 probes and a table of 1,001 rows.

### Bugs, worst first
1. **A logger that's in the loggers' folder is called outside it, if its absolute path goes through a
   link above that folder.** From the project's top:

       ln -s "$PWD/sample" tmp/linked && cd tmp/linked
       (head -1 loads.csv; grep S-101 loads.csv | sed "s|steady|$PWD/loggers/steady|") > ../tmp/one.csv
       ../tmp/main ../tmp/one.csv --products products.csv --aging aging.csv --loggers loggers

   S-101 should PASS. NOTES.md allows an absolute path, and this one has no `..` and never leaves the
   folder. It does pass with `--loggers "$PWD/loggers"`. But here it's held for REVIEW, as "it isn't a
   name inside the loggers' folder". So is frozen.tlog, which should be rejected.
2. **Two unused columns with the same name stop the run.** Add `,note,note` to the header of
   sample/loads.csv, and `,a,b` to each row. That should give sample/report.txt, since NOTES.md says
   that other columns are ignored. The program judges nothing, and exits with 2: "two columns have the
   same name, on line 1". So does a header that ends in `, , `, though one that ends in `,,` is taken.
3. **An arrival of `9999-12-31T23:59:59Z` is printed a day early.** Exports often use that for "not
   yet". Widened to a whole minute it's 10000-01-01 00:00, but the Trip line says "to 9999-12-31 00:00
   UTC". The trip's length and the verdict are right.

### For the owner to decide
These look deliberate, but could hurt. Each was run with the sample's strawberries, whose gap is 30
minutes.
1. **A glitch can still hold a good load,** which is the open question in NOTES.md. 48 hours at 1.0 C
   is held, as "silent for 0h40m", after one glitch among readings 20 minutes apart, or three in a row
   10 minutes apart. The ticket says that the last real reading carries on.
2. **Time that turns unknown is free, so REJECT can become REVIEW.** Read every 20 minutes, 48 hours at
   1.0 C with 3h40m at 25.0 C uses 105h31m, and is rejected. If every other warm reading is a glitch,
   it's held with "at least 56h21m", and 0h20m warm. A later arrival inside a long silence does the same.
3. **One glitch can take a load off the list of hidden spells.** 48 hours at 3.2 C with two at 20.0 C,
   read every 10 minutes, passes and is listed with 15h44m extra. One glitch lifts the old mean from 3.9
   to 4.2 C, so it passes and isn't listed. Warm readings from after the arrival can do the same.
4. **What happens at a trip's ends can pass without a remark.** A load passes with -5.0 C read 29 minutes
   before it left, and then nothing until 29 minutes after, which is a silence of 58. One whose reading
   at the arrival is 29.0 C passes too, with no warm spell.
5. **A socket with no probe in it holds every load** from that logger, as "Probe 2 has no readings from
   the trip". There's no way to say that it's unused.
6. **Two slips in a CSV file go unnoticed.** A ditto mark (`"`) in a notes column on two rows running is
   valid CSV for one long cell, so the second load is never judged, and the run can exit with 0. A
   misspelled `hidden_spell_hours` column is ignored, so the default threshold is used.
