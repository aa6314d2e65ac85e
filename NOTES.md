# Notes

## Open questions for the owner
- **Is there a real logger format?** No C module or dump came with the brief, so legacy/ was written
  first, with a format of its own. The fleet's real decoder would replace that folder and its glue.
- **Is "a supplied table for each probe" one table per probe?** It's read as one table per product,
  with the aging added up for each probe. The probe that lost the most speaks for the load.
- **Should a brief freeze be tolerated?** For now, one reading at or below the product's freezing
  point rejects the load.
- **How long is "the stretch that cost the most"?** By plain cost it would always be the whole trip.
  It's read as the stretch whose loss ran furthest ahead of that probe's average for the trip.
- **Does a harmless warm spell count as hidden?** For now it doesn't. A load is listed only if the
  mean accepted it, and a probe that read warm lost too much or was too warm for the table.

## Rules that must always hold
1. A cold spell never gives back shelf life already lost.
2. Every minute of a trip counts as either measured or unknown for each probe.
3. A load with a silence longer than the allowed gap is never passed automatically.
4. A load that froze, or lost more than is allowed at any one probe, is rejected, however good its
   average is.
5. A load whose logger can't be read is never passed, and doesn't hold up the other loads.
6. No stretch of a probe's trip cost more above its average than the one that's reported.
