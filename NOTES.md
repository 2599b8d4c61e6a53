# Notes

## Open questions about the spec
None.

## Rules that must always hold
1. A record that can be read is rejected, with its date, just when it isn't for the next day, loses and
   ships more birds than began that day, has weights on a day that began with no birds, or has a
   weight that's more than 8 times another. No ledger rests on such a record.
2. If each line is a whole record, every one is read or the file is refused, wherever quotes fall.
3. Every bird that I started with is alive, dead, culled or shipped, and none is counted twice.
4. Bird-days add up each day's living birds. A bird adds none after the day it was lost or shipped.
5. Feed conversion is all the feed eaten over all the weight gained. A lost bird counts at its weight
   when it was lost, and a shipped bird at exactly the scale's, never at a sample's or an estimate.
6. An estimated weight is never outside the two measured weights on either side of it.
7. A load of under a tenth of the birds that began its day never sets the flock's weight.
8. Uniformity is the share of a sample's birds that are within my percentage of its average.
9. A figure that would rest on too thin a sample, or on no gain, is shown as unavailable. Rounding
   alone never makes a gain, for the flock or for a period. Shipped and Settlement need neither a
   sample nor a gain, since every shipped bird was weighed.
10. No settlement is shown while a bird is alive, and no sample changes it.
11. Recent FCR has the feed of each day of its period once, and of no other day. Asking for it changes
    no other figure or line.
12. A Recent FCR that isn't marked as rough begins at the starting weight or a usable sample, and ends
    at a usable sample or an empty house.

## Other rules that a user would notice
- Any gain that's more than rounding is divided by, however large the FCR. So chicks that have barely
  grown show a huge one, even beside a gain of 0.000 kg. A gain may be negative.
- If there's no gain on the summary's day, an earlier day's FCR isn't shown in its place.
- Recent FCR may be unavailable when Feed conversion isn't, or the other way round. With no gain, it
  reads `unavailable: no weight was gained from 2027-03-03 through 2027-03-04`.
- A printed weight is rounded from whole milligrams, so an average of 50.0495 g shows as 50.1. So is
  the average of all loads. Whether a bird is uniform goes by the exact average.
- A sample may be larger than the flock, as when a platform scale weighs a bird twice. Feed isn't
  checked against the birds alive.
- Feed, weights and loads take up to 3 decimals, and the percentage up to 2. More are refused, not
  rounded, unless they're zeros.
- `--birds` and `--last` are refused as out of range above 9223372036854775807.
- The file has to be UTF-8. One with a header and no records isn't an error.
- Columns may be in any order, and headings in either case. One of the seven columns is refused if
  it's there twice, but other columns may share a heading.
- Spaces around cells are ignored. So is a row whose cells are all empty or spaces, however many it
  has, even above the header.
- A stray or unclosed quote is refused in any column, since it could hide the rows after it.
- A message's line number counts the lines that end in LF or CR LF, and not a lone CR in a cell.
- Only the first fault is reported. A cell that can't be read, or a load that's out of range, comes
  before an impossible record, even an earlier one.
