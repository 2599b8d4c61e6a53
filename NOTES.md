# Notes

## Open questions about the spec
None.

## Rules that must always hold
1. A record that can be read is rejected, with its date, just when it isn't for the next day, loses and
   ships more birds than began that day, has weights on a day that began with no birds, or has a
   weight that's more than 8 times another. No ledger rests on such a record.
2. If each line is a whole record, every one is read or the file is refused, wherever quotes fall.
3. Every bird that I started with is alive, dead, culled or shipped, and none is counted twice.
4. Bird-days add up each day's living birds. A bird adds none after the day it was lost or shipped.
5. Feed conversion is all the feed eaten over all the weight gained. A lost bird counts at its weight
   when it was lost, and a shipped bird at exactly the scale's, never at a sample's or an estimate.
6. An estimated weight is never outside the two measured weights on either side of it.
7. A load of under a tenth of the birds that began its day never sets the flock's weight.
8. Uniformity is the share of a sample's birds that are within my percentage of its average.
9. A figure that would rest on too thin a sample, or on no gain, is shown as unavailable. Rounding
   alone never makes a gain, for the flock or for a period. Shipped and Settlement need neither a
   sample nor a gain, since every shipped bird was weighed.
10. No settlement is shown while a bird is alive, and no sample changes it.
11. Recent FCR has the feed of each day of its period once, and of no other day. Asking for it changes
    no other figure or line.
12. A Recent FCR that isn't marked as rough begins at the starting weight or a usable sample, and ends
    at a usable sample or an empty house.

## Other rules that a user would notice
- Any gain above 1 mg a bird is divided by, however large the FCR. So chicks that have barely grown
  show a huge one, even beside a gain of 0.000 kg. There's one exception, which keeps rule 9. If the
  day before Recent FCR's period has an estimated weight, or an average that had to be rounded, the
  period also needs 2 mg for each bird that began it, since rounding alone can add nearly that much.
- Feed, weights and loads take up to 3 decimals, and the percentage up to 2. More are refused, not
  rounded, unless they're zeros.
- Average and estimated weights are rounded to the milligram before the gain is worked out, which can
  move it by up to 1 g for each 1,000 birds. The printed weight is rounded from those milligrams, so an
  average of 50.0495 g shows as 50.1. Whether a bird is uniform goes by the exact average.
  A load's average, and the average of all loads, are rounded like a sample's.
- Printed figures are rounded to the nearest, with halves away from zero. A gain may be negative.
- The summary's feed conversion is for the latest day with a measured weight, and its uniformity for
  the latest usable sample, each with its date. If there's no gain on that day, an earlier day's ratio
  isn't shown in its place.
- Recent FCR needs a gain in its own period, whatever the flock gained before, so it may be
  unavailable when Feed conversion isn't, or the other way round. With no gain, it reads
  `unavailable: no weight was gained from 2027-03-03 through 2027-03-04`.
- A sample may be larger than the flock, as when a platform scale weighs a bird twice. Feed isn't
  checked against the birds alive, and still counts when none are left, in the settlement too.
- Columns may be in any order, and headings in either case. Blank rows and spaces around cells are
  ignored. The file has to be UTF-8.
- A blank row is one whose cells are all empty or spaces, however many it has, even above the header.
- One of the seven columns is refused if it's there twice. Other columns may share a heading.
- A stray or unclosed quote is refused in any column, since it could hide the rows after it.
- A message's line number counts the lines that end in LF or CR LF. A lone CR in a cell makes its row
  span lines, but doesn't change the numbers of the lines after it.
- Only the first fault is reported, and a cell that can't be read comes before an impossible record.
  So does a load that's out of range. Within a record, the order is: wrong date, too many birds lost
  and shipped, no birds to weigh, weights too far apart.
- Like `--birds`, `--last` is refused as out of range above 9223372036854775807.
- A file with a header and no records isn't an error.
