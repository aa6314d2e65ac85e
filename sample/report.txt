S-101 (strawberries): PASS
  Trip: 2027-01-04 06:00 to 2027-01-06 18:00 UTC, 60h00m
  Old verdict: accept, on a mean of 1.1 C
  Shelf life used: 73h45m at probe 2, of 96h00m allowed
  Costliest stretch: 2027-01-04 06:00 to 2027-01-04 19:30 UTC, up to 3.5 C, cost 17h26m in 13h30m
  Probe    Used  Measured  Unknown   Warm  Frozen  Coldest  Warmest
      1  67h12m    60h00m    0h00m  0h00m   0h00m    0.6 C    2.0 C
      2  73h45m    60h00m    0h00m  0h00m   0h00m    1.2 C    3.5 C

S-102 (strawberries): REJECT
  Trip: 2027-01-04 06:00 to 2027-01-06 18:00 UTC, 60h00m
  Old verdict: accept, on a mean of 2.7 C
  Shelf life used: 105h24m at probe 2, of 96h00m allowed
  Costliest stretch: 2027-01-05 12:15 to 2027-01-05 17:00 UTC, up to 22.0 C, cost 37h01m in 4h45m
  Probe 2 used more shelf life than is allowed.
  Probe     Used  Measured  Unknown   Warm  Frozen  Coldest  Warmest
      1   67h12m    60h00m    0h00m  0h00m   0h00m    0.6 C    2.0 C
      2  105h24m    60h00m    0h00m  4h45m   0h00m    1.2 C   22.0 C
  Warm spells at probe 2: 1, cost 29h13m extra in 4h45m, which put it over the limit
    2027-01-05 12:15 to 2027-01-05 17:00 UTC, up to 22.0 C, cost 29h13m extra in 4h45m

S-103 (strawberries): REVIEW
  Trip: 2027-01-04 06:00 to 2027-01-06 18:00 UTC, 60h00m
  Old verdict: accept, on a mean of 1.1 C
  Shelf life used: at least 69h49m at probe 2, of 96h00m allowed
  Costliest stretch: 2027-01-04 06:00 to 2027-01-04 19:30 UTC, up to 3.5 C, cost 17h26m in 13h30m
  Probe 1 was silent for 3h15m, and the allowed gap is 0h30m.
  Probe 2 was silent for 3h15m, and the allowed gap is 0h30m.
  Probe    Used  Measured  Unknown   Warm  Frozen  Coldest  Warmest
      1  63h35m    56h45m    3h15m  0h00m   0h00m    0.6 C    2.0 C
      2  69h49m    56h45m    3h15m  0h00m   0h00m    1.2 C    3.5 C

L-201 (lettuce): REJECT
  Trip: 2027-01-04 06:00 to 2027-01-06 06:00 UTC, 48h00m
  Old verdict: accept, on a mean of 1.0 C
  Shelf life used: 55h08m at probe 2, of 144h00m allowed
  Costliest stretch: 2027-01-04 06:00 to 2027-01-04 19:30 UTC, up to 3.5 C, cost 15h57m in 13h30m
  Probe 1 fell to the freezing point of -0.2 C or below.
  Probe    Used  Measured  Unknown   Warm  Frozen  Coldest  Warmest
      1  51h18m    48h00m    0h00m  0h00m   6h00m   -2.5 C    2.0 C
      2  55h08m    48h00m    0h00m  0h00m   0h00m    1.3 C    3.5 C

L-202 (lettuce): PASS
  Trip: 2027-01-04 06:00 to 2027-01-04 16:00 UTC, 10h00m
  Old verdict: reject, on a mean of 5.0 C
  Shelf life used: 15h08m at probe 1, of 144h00m allowed
  Costliest stretch: 2027-01-04 06:00 to 2027-01-04 08:00 UTC, up to 6.5 C, cost 3h17m in 2h00m
  Probe    Used  Measured  Unknown    Warm  Frozen  Coldest  Warmest
      1  15h08m    10h00m    0h00m  10h00m   0h00m    4.6 C    6.5 C
  Warm spells at probe 1: 1, cost 1h08m extra in 10h00m
    2027-01-04 06:00 to 2027-01-04 16:00 UTC, up to 6.5 C, cost 1h08m extra in 10h00m

L-203 (lettuce): REVIEW
  Trip: 2027-01-04 06:00 to 2027-01-06 06:00 UTC, 48h00m
  The logger can't be read, so the whole trip is unknown: cut-short.tlog: it's cut short, or has extra bytes

Verdicts compared:
  Old verdict  PASS  REVIEW  REJECT
  accept          1       1       2
  reject          1       0       0
  unreadable      0       1       0

Loads that hid a warm spell behind a good average: 1
  S-102 (REJECT): the mean was 2.7 C, but probe 2 was warm for 4h45m and reached 22.0 C, which cost 29h13m extra
