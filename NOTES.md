# Notes

## Open questions about the spec
- **How thin is too thin?** The spec gives no number. A sample of fewer than 10 birds is taken as too
  thin, and the grower can change that, down to 2.
- **Does a rejected record stop the ledger?** It's taken to, since every later figure depends on it.
- **Should weights be projected past the latest sample?** The spec only speaks of estimating between
  samples, so they aren't, and those days' feed conversion is unavailable.

## Rules that must always hold
1. I can't lose more birds in a day than I had that day. A record that says so is rejected with its
   date, and one that doesn't isn't rejected for its losses.
2. Every bird that I started with is alive, dead or culled, and none is counted twice.
3. Bird-days add up each day's living birds. A lost bird adds none after the day it was lost.
4. Feed conversion is all the feed eaten over all the weight gained, and a lost bird's gain counts
   at its weight when it was lost.
5. An estimated weight is never outside the two measured weights on either side of it.
6. Uniformity is the share of a sample's birds that are within my percentage of its average.
7. I'm never shown a figure that rests on too thin a sample, or on no gain. It's shown as unavailable.
