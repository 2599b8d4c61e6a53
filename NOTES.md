# Notes

## Open questions about the spec
None.

## Rules that must always hold
1. I can't lose and ship more birds in a day than I had that day. A record that says so is rejected
   with its date, and one that doesn't isn't rejected for its numbers of birds.
2. Every bird that I started with is alive, dead, culled or shipped, and none is counted twice.
3. Bird-days add up each day's living birds. A bird adds none after the day it was lost or shipped.
4. Feed conversion is all the feed eaten over all the weight gained, and a lost bird's gain counts
   at its weight when it was lost.
5. An estimated weight is never outside the two measured weights on either side of it.
6. Uniformity is the share of a sample's birds that are within my percentage of its average.
7. I'm never shown a figure that rests on too thin a sample, or on no gain. It's shown as unavailable.
   Shipped and Settlement rest on neither, since every shipped bird was weighed.
8. No ledger rests on a sample whose heaviest bird is more than 8 times its lightest.
9. No ledger rests on weights from a day that began with no birds.
10. A record that can be read, is for the next day and breaks none of 1, 8 and 9 is never rejected.
11. Shipped birds count at exactly the scale's weight, never at a sample's or an estimate.
12. No settlement is shown while a bird is alive, and no sample changes it.
13. Asking for the last days changes no other figure or line.
14. The period of the last days has the feed of each of its days once, and of no other day.
15. A load of under a tenth of the birds that began its day never sets the flock's weight.
16. A Recent FCR that isn't marked as rough begins at the starting weight or a usable sample, and ends
    at a usable sample or an empty house.
17. If each line is a whole record, every one is read or the file is refused, wherever quotes fall.
18. Rounding alone never gives a period an FCR.

## Other rules that a user would notice
- Any gain above 1 mg a bird is divided by, however large the FCR. So chicks that have barely grown
  show a huge one, even beside a gain of 0.000 kg. There's one exception, which keeps rule 18. If the
  day before Recent FCR's period has an estimated weight, or an average that had to be rounded, the
  period also needs 2 mg for each bird that began it, since rounding alone can add nearly that much.
- Feed, weights and loads take up to 3 decimals, and the percentage up to 2. More are refused, not
  rounded, unless they're zeros.
- Average and estimated weights are rounded to the milligram before the gain is worked out, which can
  move it by up to 1 g for each 1,000 birds. The printed weight is rounded from those milligrams, so an
  average of 50.0495 g shows as 50.1. Whether a bird is uniform goes by the exact average.
  A load's average, and the average of all loads, are rounded like a sample's.
- Printed figures are rounded to the nearest, with halves away from zero. A gain may be negative.
- The summary's feed conversion is for the latest day with a measured weight, and its uniformity for
  the latest usable sample, each with its date. If there's no gain on that day, an earlier day's ratio
  isn't shown in its place.
- Recent FCR needs a gain in its own period, whatever the flock gained before, so it may be
  unavailable when Feed conversion isn't, or the other way round. With no gain, it reads
  `unavailable: no weight was gained from 2027-03-03 through 2027-03-04`.
- A sample may be larger than the flock, as when a platform scale weighs a bird twice. Feed isn't
  checked against the birds alive, and still counts when none are left, in the settlement too.
- Columns may be in any order, and headings in either case. Blank rows and spaces around cells are
  ignored. The file has to be UTF-8.
- A blank row is one whose cells are all empty or spaces, however many it has, even above the header.
- One of the seven columns is refused if it's there twice. Other columns may share a heading.
- A stray or unclosed quote is refused in any column, since it could hide the rows after it.
- A message's line number counts the lines that end in LF or CR LF. A lone CR in a cell makes its row
  span lines, but doesn't change the numbers of the lines after it.
- Only the first fault is reported, and a cell that can't be read comes before an impossible record.
  So does a load that's out of range. Within a record, the order is: wrong date, too many birds lost
  and shipped, no birds to weigh, weights too far apart.
- Like `--birds`, `--last` is refused as out of range above 9223372036854775807.
- A file with a header and no records isn't an error.
