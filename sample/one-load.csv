load,product,departed,arrived,logger
S-102,strawberries,2027-01-04T06:00:00Z,2027-01-06T18:00:00Z,warm-spell.tlog
