# flock

Turns a poultry grower's daily records into a running ledger of bird-days, feed conversion adjusted
for losses, and weight uniformity. Once the birds have been shipped, it settles the flock.

    stet build -o tmp/flock
    tmp/flock examples/broilers.csv --birds 500 --weight 42

prints

    Date        Deaths  Culls  Alive  Bird-days  Weighed  Uniformity  Weight g  Feed kg  Gain kg    FCR
    2027-03-01       3      0    497        500        0         n/a     ~56.3    6.500    7.167  0.907
    2027-03-02       2      1    494        997        0         n/a     ~70.7   14.900   14.290  1.043
    2027-03-03       1      0    493       1491       10      80.00%      85.0   25.200   21.371  1.179
    2027-03-04       0      2    491       1984        0         n/a    ~109.2   37.000   33.306  1.111
    2027-03-05       1      0    490       2475        3         n/a    ~133.4   50.300   45.192  1.113
    2027-03-06       0      0    490       2965        0         n/a    ~157.6   65.500   57.054  1.148
    2027-03-07       0      1    489       3455       12      83.33%     181.8   82.600   68.916  1.199
    2027-03-08       1      0    488       3944        0         n/a       n/a  101.800      n/a    n/a

    Feed, gain and FCR (feed conversion) are running figures, and gain includes the lost birds'.
    ~ is estimated between samples. n/a is unavailable: uniformity needs 10 birds weighed that day,
    weight and gain need such a sample that day or later, and FCR also needs a gain above 1 mg a bird.

    Birds            488 alive of 500, with 8 dead and 4 culled
    Bird-days        3944 through 2027-03-08
    Feed conversion  1.199 through 2027-03-07, adjusted for losses
    Uniformity       83.33% within 10% of the average on 2027-03-07

| Option | Meaning |
|-|-|
| `--birds N` | How many birds the flock started with. |
| `--weight GRAMS` | Their average weight at the start. |
| `--within PERCENT` | A uniform bird is this close to its sample's average. 10 by default. |
| `--min-sample N` | A sample of fewer birds is too thin to use, and a load too small to give a weight. 10 by default, and at least 2. |
| `--last DAYS` | Also show the feed conversion of the last DAYS days alone. A whole number, 1 or more. |

It exits with 1 if it refuses the records, 2 for a wrong option or a file that it can't open, and 3
if it can't write the ledger. A closed pipe, as with `| head`, ends it quietly with 141.

## The records
A CSV file, or `-` for standard input, with one row for every day, in order:

    date,deaths,culls,feed_kg,weights_g
    2027-03-02,2,1,8.4,
    2027-03-03,1,0,10.3,84 79 91 88 72 86 90 83 95 82

`feed_kg` is what the whole flock ate that day. `weights_g` has each weighed bird's weight, with
spaces between them, and is the only one of these cells that may be empty. Other columns, such as
notes, are ignored. Feed and the starting weight are believed as typed, even in the wrong unit.

Two optional columns, which come together, give the day's load of live birds: `shipped` is how many,
and `shipped_kg` is their total weight. Empty means 0. A load is refused with its date unless it
averages from 10 g to 200 kg a bird, and no birds means no kilograms. Loads under other headings are
ignored, so their birds still count as alive.

Ditto marks (") on two lines make one row of both, which could hide a day. So a row that spans lines is
refused when its cells together hold three or more commas, and a header that spans lines always is. A
lone CR in a cell counts as a line break. This can refuse a real note, such as "pens 1, 2, 3, 4" in a
row that spans lines. If it does, put the whole row on one line.

A record is rejected with its date, and no ledger is printed, if:
- It isn't for the next day.
- It loses and ships more birds than were alive.
- It has any weights, and its day began with no birds alive. Weights from the day that the last birds
  are lost or shipped are used, and later records may still have feed.
- Its heaviest weight is more than 8 times its lightest, even in a thin sample. Exactly 8 times is
  accepted, which leaves room for a real runt. This catches `15500` or `1 550` typed for `1550`. But
  one day is never compared with another, and a smaller slip, or a whole sample in the wrong unit, is
  still believed.

## From placement to settlement
examples/settled.csv follows 25,000 broilers for six weeks. Its last sample, its thinning and its
final catch are these rows:

    date,deaths,culls,feed_kg,weights_g,shipped,shipped_kg
    2027-04-04,15,2,4350,2227 2053 2130 2332 2235 2294 2023 2254 1952 2332 2324 2127,,
    2027-04-05,13,2,4410,,7000,15540
    2027-04-11,8,5,3420,,17223,47540

Leaving out the first 34 days,

    tmp/flock examples/settled.csv --birds 25000 --weight 42

prints

    Date        Deaths  Culls  Shipped  Alive  Bird-days  Weighed  Uniformity  Weight g     Feed kg    Gain kg    FCR
    2027-04-04      15      2        0  24320     861326       12      91.67%    2190.3   81340.000  52693.152  1.544
    2027-04-05      13      2     7000  17305     885646        0         n/a    2220.0   85750.000  53416.672  1.605
    2027-04-06      12      2        0  17291     902951        0         n/a   ~2310.0   88940.000  54974.883  1.618
    2027-04-07       7      1        0  17283     920242        0         n/a   ~2400.1   92170.000  56531.817  1.630
    2027-04-08       6      1        0  17276     937525        0         n/a   ~2490.1   95450.000  58088.047  1.643
    2027-04-09      17      2        0  17257     954801        0         n/a   ~2580.2   98780.000  59643.648  1.656
    2027-04-10      15      6        0  17236     972058        0         n/a   ~2670.2  102150.000  61197.520  1.669
    2027-04-11       8      5    17223      0     989294        0         n/a    2760.3  105570.000  62749.526  1.682

    Feed, gain and FCR (feed conversion) are running figures, and gain includes the lost birds'.
    ~ is estimated between samples. n/a is unavailable: uniformity needs 10 birds weighed that day,
    weight and gain need such a sample that day or later, and FCR also needs a gain above 1 mg a bird.
    Shipped birds count at their own weight. A load of 10 birds also gives a weight, but no uniformity,
    if it's at least a tenth of the birds that began its day.

    Birds            0 alive of 25000, with 626 dead, 151 culled and 24223 shipped
    Bird-days        989294 through 2027-04-11
    Feed conversion  1.682 through 2027-04-11, adjusted for losses
    Uniformity       91.67% within 10% of the average on 2027-04-04
    Shipped          63080.000 kg, averaging 2604.1 g after 40.3 days
    Settlement       FCR 1.674, livability 96.89%

Until the last bird has gone, the last line reads like `unavailable: 17305 still alive`. If no bird was
shipped, the ledger has no Shipped column, and no lines about shipping. There are five limits:
- A day's loads are added together. Enter their total birds and kilograms in that day's one row.
- A wrong load within the range is believed.
- A load of under a tenth of its day's birds never sets the flock's weight, but a larger pick of heavy
  or light birds is still believed.
- On a thinning day, weigh after the catch. That day's sample stands for the birds that are left.
- Settlement assumes that the records begin at placement. Feed and losses before the first record
  aren't in it.

## The last few days
The running FCR can hide a poor week. That flock ends at 1.682, but

    tmp/flock examples/settled.csv --birds 25000 --weight 42 --last 7

adds a line for its last seven days alone, straight after Feed conversion:

    Feed conversion  1.682 through 2027-04-11, adjusted for losses
    Recent FCR       2.409 from 2027-04-05 through 2027-04-11

The period ends on the latest day with a measured weight, and includes both dates. If the records
don't go back that far, it begins at the first.

The figure is best when the day before the period has a usable sample, as 2027-04-04 does here.
Otherwise it rests on the straight line between two weights, or on a thinning, which may have picked
the heavy birds. It can then be far out, and says so. `--last 6` gives

    Recent FCR       2.124 from 2027-04-06 through 2027-04-11, rough: no sample on 2027-04-05

A period that begins at the first record needs no sample before it. If its start is sound, a period is
still rough if its last day has no usable sample and ends with birds alive, and that day is named.
An unavailable line has no such ending.

## How it counts
- **Bird-days.** A bird counts for the whole of the day on which it's lost or shipped. Alive is at
  the day's end.
- **Weight.** The starting weight is at the beginning of the first day, and a sample is at the end
  of its day. Between them, weight follows a straight line. A thin sample is left out, and nothing is
  projected past the last usable one. So a new sample fills in the days since the one before it.
  On a day with no usable sample, a load stands in for one, with its average, if it has at least
  `--min-sample` birds and is at least a tenth of the birds that began that day. A usable sample always
  comes first, since thinning may pick the heavy birds.
- **Gain** is what the living birds weigh, plus what the lost and shipped ones weighed, less what the
  flock weighed at the start. A lost bird is taken to weigh the flock's average for the day it was
  lost, even if it's a culled runt. A load counts at exactly its kilograms, however few its birds.
- **Feed conversion (FCR)** is all the feed so far over that gain. A gain of up to 1 mg for each bird
  placed counts as none, since rounding the weights to the milligram can add that much.
- **Recent FCR** is the period's feed over its gain. Each is the running figure at its end, less that
  of the day before it, before they're rounded for printing. It's unavailable if no day has a measured
  weight, or the period has no gain, with 1 mg allowed for rounding for each bird that began it. If the
  weight of the day before was itself estimated or rounded, it also needs 2 mg for each of those birds.
- **Uniformity** is for one day's sample. A bird exactly on the edge of the band is inside it. A load
  never counts in it, in Weighed or in the rule of 8 times.
- **Shipped** covers every load. Its days are the average over the shipped birds, with the first record
  as day 1.
- **Settlement** is what the grower is paid on. Its FCR is all the feed in the file over all the
  kilograms shipped, with no credit for lost birds or the starting weight. Livability is the birds
  shipped over those placed. Neither needs a sample or a gain.

## What's proved and what's tested
The proofs show that the figures follow the rules above. They can't show that the records are true.
Gain is proved for weights that are rounded to the milligram, which can move the running gain by up to
1 g for each 1,000 birds.

Proved, for any records once they've been read:
- **Rejections.** The records are rejected exactly when one isn't for the next day, loses and ships
  more birds than were alive, has weights on a day that began with no birds, or has a sample weight
  more than 8 times another. The rejection has the first such record's date, the first of those
  reasons that applies, and the right numbers.
- **Birds.** Each day's living birds are those placed less those lost and shipped. Bird-days add up the
  birds that began each day. No day after the last birds have gone has a weight, a gain or an FCR.
- **Measured weights.** A day's weight is its usable sample's average, or else the average of a large
  enough load. A load of under a tenth of the birds that began its day never gives one. A sample's
  average is never more than 8 times one of its birds, or less than an eighth.
- **Estimates.** An estimate is on the straight line between the weights around it, and is never
  outside them. In the table, a weight has `~` just when it's an estimate.
- **Each day's feed, gain, FCR and uniformity** are as "How it counts" says. So shipped birds count at
  exactly the scale's weight.
- **Unavailable figures.** The table shows `n/a` in just these cases: uniformity on a day with no usable
  sample; weight, gain and FCR on a day with no measured weight then or later; and FCR when the gain
  is at most 1 mg for each bird placed.
- **The summary's** deaths, culls, bird-days and Shipped figures cover every record. Its living, dead,
  culled and shipped birds add up to those placed. Its FCR is for the latest measured weight, and its
  uniformity for the latest usable sample.
- **Settlement.** There's one just when birds were shipped and none is alive. Its FCR and livability
  are as "How it counts" says, no sample changes them, and livability is never over 100%.
- **Recent FCR** ends on the latest measured weight, and spans the days asked for, or goes back to the
  first record. It has the feed of each of those days once, and of no other day. Its gain, and when
  it's unavailable, are as "How it counts" says. Whether it's rough, and for which day, is as "The last
  few days" says, though printing that is only tested. Asking for it changes nothing else in the ledger.
- **Rounding.** Averages, estimates, uniformity, livability and FCR are rounded to the nearest, with
  halves away from zero. So are weights and gains when they're written out.
- **Losses can't fake a gain.** If no bird in a usable sample and no load's average is above the
  starting weight, no row of the table has an FCR. Recent FCR and Settlement may still have one.
- **Losses can't cost a gain.** If no day's weight and no load's average is below the starting weight,
  the flock's gain is at least what its living birds gained.

Also proved:
- The check on a load passes just those that average from 10 g to 200 kg a bird, or have no birds and
  no kilograms.
- No file, with any accepted options, can cause an overflow or a crash while the records are read and
  the ledger is worked out and laid out. That doesn't cover writing an error message, or running out
  of memory. The whole ledger is held in memory.

Only tested:
- **That rounding never gives an FCR to a flock or a period that gained nothing.** Generated flocks are
  compared with their gain in exact fractions. For a period, some are the last birds of a far larger
  flock, and some ship loads. For the running FCR, loads have just a few examples.
- **Reading the options and the CSV rightly.** Generated records are read back from untidy layouts,
  and damaged files are tried. Files with stray quotes and other slips have to be refused, or have
  every day read. So do files of whole records that quotes join into one row.
- **Printing each figure in its place,** with the right decimals and words. The table, the summary and
  a rejection's message are compared with a model that follows each bird, on generated options and
  records for up to 60 birds. The examples above are tests too.
- **Files, pipes and exit codes.** Scripts also run the built program on a century of records, and on
  the largest counts and weights.
