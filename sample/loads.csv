load,product,departed,arrived,logger
S-101,strawberries,2027-01-04T06:00:00Z,2027-01-06T18:00:00Z,steady.tlog
S-102,strawberries,2027-01-04T06:00:00Z,2027-01-06T18:00:00Z,warm-spell.tlog
S-103,strawberries,2027-01-04T06:00:00Z,2027-01-06T18:00:00Z,silence.tlog
L-201,lettuce,2027-01-04T06:00:00Z,2027-01-06T06:00:00Z,frozen.tlog
L-202,lettuce,2027-01-04T06:00:00Z,2027-01-04T16:00:00Z,short-and-mild.tlog
L-203,lettuce,2027-01-04T06:00:00Z,2027-01-06T06:00:00Z,cut-short.tlog
