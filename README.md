# flock

`flock` is a terminal command for a poultry grower. It reads a flock's daily records of deaths, culls
(birds that were removed on purpose), feed and sample weights, and prints a running ledger of three
figures:

- **Bird-days** are the sum of each day's living birds.
- **Feed conversion (FCR)** is the feed eaten divided by the weight gained, so lower is better. Birds
  that died or were culled are credited with what they gained.
- **Uniformity** is the share of a sample's birds that weigh within a chosen percentage of its average.

It can also settle a flock once its birds have been shipped, and give the FCR of the last few days.

## Running it
examples/broilers.csv has the first eight days of 500 chicks that began at 42 g each. From this folder,
build the command and run it on that file:

    stet build -o tmp/flock
    tmp/flock examples/broilers.csv --birds 500 --weight 42

It prints a table with a row for each day, a key and a summary:

    Date        Deaths  Culls  Alive  Bird-days  Weighed  Uniformity  Weight g  Feed kg  Gain kg    FCR
    2027-03-01       3      0    497        500        0         n/a     ~56.3    6.500    7.167  0.907
    2027-03-02       2      1    494        997        0         n/a     ~70.7   14.900   14.290  1.043
    2027-03-03       1      0    493       1491       10      80.00%      85.0   25.200   21.371  1.179
    2027-03-04       0      2    491       1984        0         n/a    ~109.2   37.000   33.306  1.111
    2027-03-05       1      0    490       2475        3         n/a    ~133.4   50.300   45.192  1.113
    2027-03-06       0      0    490       2965        0         n/a    ~157.6   65.500   57.054  1.148
    2027-03-07       0      1    489       3455       12      83.33%     181.8   82.600   68.916  1.199
    2027-03-08       1      0    488       3944        0         n/a       n/a  101.800      n/a    n/a

    Feed, gain and FCR (feed conversion) are running figures, and gain includes the lost birds'.
    ~ is estimated between samples. n/a is unavailable: uniformity needs 10 birds weighed that day,
    weight and gain need such a sample that day or later, and FCR also needs a gain above 1 mg a bird.

    Birds            488 alive of 500, with 8 dead and 4 culled
    Bird-days        3944 through 2027-03-08
    Feed conversion  1.199 through 2027-03-07, adjusted for losses
    Uniformity       83.33% within 10% of the average on 2027-03-07

The summary's FCR is for the latest day with a measured weight, and its uniformity is for the latest
usable sample.

| Option | Meaning |
|-|-|
| `--birds N` | The flock started with this many birds. They're called the birds placed. |
| `--weight GRAMS` | This was their average weight at the start. |
| `--within PERCENT` | A uniform bird is this close to its sample's average. The default is 10. |
| `--min-sample N` | A sample is usable if it has this many birds, and is otherwise too thin. The default is 10, and the least is 2. |
| `--last DAYS` | This adds the FCR of the last DAYS days alone. DAYS is a whole number, 1 or more. |

The command exits with 1 if it refuses the records, 2 for a wrong option or a file that it can't open,
and 3 if it can't write the ledger. A closed pipe, as with `| head`, ends it quietly with 141.

## Keeping the records
The records are a CSV file with one row for every day, in order. Give `-` in place of the file's name
to read them from standard input.

    date,deaths,culls,feed_kg,weights_g
    2027-03-02,2,1,8.4,
    2027-03-03,1,0,10.3,84 79 91 88 72 86 90 83 95 82

`feed_kg` is what the whole flock ate that day. `weights_g` is the day's sample, with each weighed
bird's weight in grams and spaces between them. It's the only one of these cells that may be empty.
Other columns, such as notes, are ignored.

A record is rejected with its date, and no ledger is printed, in these cases:
- It isn't for the next day.
- It loses and ships more birds than were alive.
- It has any weights, and its day began with no birds alive. Weights from the day that the last birds
  are lost or shipped are used, and later records may still have feed.
- Its heaviest weight is more than 8 times its lightest, even in a thin sample. This catches `15500`
  or `1 550` typed for `1550`. Exactly 8 times is accepted, which leaves room for a real runt.

Ditto marks (") on two lines make one row of both, which could hide a day. So a row that spans lines is
refused when its cells together hold three or more commas, and a header that spans lines always is. A
lone carriage return (CR) in a cell counts as a line break. This can refuse a real note, such as
"pens 1, 2, 3, 4" in a row that spans lines. If it does, put the whole row on one line.

## How it counts
- **Bird-days** count a bird for the whole of the day on which it's lost or shipped. Alive is the
  count at the day's end.
- **Weight** is measured on a day with a usable sample, as that sample's average. The starting weight
  is at the beginning of the first day, and a measured weight is at the end of its day. Between them,
  weight is estimated along a straight line. A thin sample is left out, and nothing is projected past
  the last measured weight. So a new sample fills in the days since the one before it.
- **Gain** is what the living birds weigh, plus what the lost and shipped ones weighed, less what the
  flock weighed at the start. A lost bird is taken to weigh the flock's average on the day it was lost.
- **FCR** is all the feed so far over that gain. Averages and estimates are rounded to the milligram,
  which can move the gain by up to 1 g for each 1,000 birds. So a gain of up to 1 mg for each bird
  placed counts as none, and gives no FCR.
- **Uniformity** is for one day's sample. A bird exactly on the edge of the band is inside it.

## Shipping birds and settling the flock
A load is the live birds that are shipped in a day, whether it's a thinning, which takes part of the
flock, or the final catch. Two optional columns, which come together, record it: `shipped` is how many
birds, and `shipped_kg` is their total weight. An empty cell means 0. If a day has several loads, enter
their totals in that day's one row.

examples/settled.csv follows 25,000 broilers for six weeks. Its last sample, its thinning and its
final catch are these rows:

    date,deaths,culls,feed_kg,weights_g,shipped,shipped_kg
    2027-04-04,15,2,4350,2227 2053 2130 2332 2235 2294 2023 2254 1952 2332 2324 2127,,
    2027-04-05,13,2,4410,,7000,15540
    2027-04-11,8,5,3420,,17223,47540

Run the command on that file:

    tmp/flock examples/settled.csv --birds 25000 --weight 42

It prints this, with the first 34 days left out here:

    Date        Deaths  Culls  Shipped  Alive  Bird-days  Weighed  Uniformity  Weight g     Feed kg    Gain kg    FCR
    2027-04-04      15      2        0  24320     861326       12      91.67%    2190.3   81340.000  52693.152  1.544
    2027-04-05      13      2     7000  17305     885646        0         n/a    2220.0   85750.000  53416.672  1.605
    2027-04-06      12      2        0  17291     902951        0         n/a   ~2310.0   88940.000  54974.883  1.618
    2027-04-07       7      1        0  17283     920242        0         n/a   ~2400.1   92170.000  56531.817  1.630
    2027-04-08       6      1        0  17276     937525        0         n/a   ~2490.1   95450.000  58088.047  1.643
    2027-04-09      17      2        0  17257     954801        0         n/a   ~2580.2   98780.000  59643.648  1.656
    2027-04-10      15      6        0  17236     972058        0         n/a   ~2670.2  102150.000  61197.520  1.669
    2027-04-11       8      5    17223      0     989294        0         n/a    2760.3  105570.000  62749.526  1.682

    Feed, gain and FCR (feed conversion) are running figures, and gain includes the lost birds'.
    ~ is estimated between samples. n/a is unavailable: uniformity needs 10 birds weighed that day,
    weight and gain need such a sample that day or later, and FCR also needs a gain above 1 mg a bird.
    Shipped birds count at their own weight. A load of 10 birds also gives a weight, but no uniformity,
    if it's at least a tenth of the birds that began its day.

    Birds            0 alive of 25000, with 626 dead, 151 culled and 24223 shipped
    Bird-days        989294 through 2027-04-11
    Feed conversion  1.682 through 2027-04-11, adjusted for losses
    Uniformity       91.67% within 10% of the average on 2027-04-04
    Shipped          63080.000 kg, averaging 2604.1 g after 40.3 days
    Settlement       FCR 1.674, livability 96.89%

These are the rules for loads:
- A load is refused with its date unless it averages from 10 g to 200 kg a bird, or has no birds and no
  kilograms.
- A load counts in the gain at exactly its kilograms, however few its birds.
- On a day with no usable sample, a load's average is the measured weight, if the load has at least
  `--min-sample` birds and is at least a tenth of the birds that began that day.
- A usable sample always comes first, since a thinning may pick the heavy birds. That sample stands for
  the birds that are left, so on a thinning day, weigh after the catch.
- A load never counts in Weighed, in uniformity or in the rule of 8 times.

If any bird was shipped, the table has a Shipped column, and the summary has two more lines. Neither
line needs a sample or a gain.
- **Shipped** covers every load. Its days are the average over the shipped birds, with the first record
  as day 1.
- **Settlement** is what the grower is paid on. Its FCR is all the feed in the file over all the
  kilograms shipped, with no credit for lost birds or the starting weight. Livability is the birds
  shipped over those placed. Until the last bird has gone, the line reads like
  `unavailable: 17305 still alive`.

## The last few days
The running FCR can hide a poor week. The flock above ends at 1.682. To see its last seven days alone,
run this:

    tmp/flock examples/settled.csv --birds 25000 --weight 42 --last 7

It adds a line straight after Feed conversion:

    Feed conversion  1.682 through 2027-04-11, adjusted for losses
    Recent FCR       2.409 from 2027-04-05 through 2027-04-11

The period ends on the latest day with a measured weight, and includes both dates. If the records
don't go back that far, it begins at the first. Recent FCR is the period's feed over its gain. Each is
the running figure at the period's end, less that of the day before it, before they're rounded for
printing.

The figure is unavailable if no day has a measured weight, or the period has no gain. To allow for
rounding, the gain has to be more than 1 mg for each bird that began the period. If the weight of the
day before was itself estimated or rounded, it has to be at least 2 mg for each of those birds.

The figure is best when the day before the period has a usable sample, as 2027-04-04 does here.
Otherwise it rests on the straight line between two weights, or on a thinning. It can then be far out,
and says so. With `--last 6`, the line is this:

    Recent FCR       2.124 from 2027-04-06 through 2027-04-11, rough: no sample on 2027-04-05

A period that begins at the first record needs no sample before it. If its start is sound, a period is
still rough if its last day has no usable sample and ends with birds alive, and that day is named.
An unavailable line is never marked as rough.

## What it takes on trust
The command can't know that the records are true. Each of these can give a wrong figure with no warning:
- Feed and the starting weight are believed as typed, even in the wrong unit.
- One day's sample is never compared with another's. A slip within the rule of 8 times is believed, and
  so is a whole sample in the wrong unit.
- A culled runt counts at the flock's average, like any other lost bird.
- A wrong load is believed if its average is in range.
- A load that's large enough to give its day's weight is believed, even if it's a pick of heavy or light
  birds.
- Loads under other headings are ignored, so their birds still count as alive.
- Settlement assumes that the records begin on the day that the birds were placed. Feed and losses
  before the first record aren't in it.

## What's proved and what's tested
A proof covers every input, and a test covers only the inputs that it tries. `stet prove` checks the
proofs, and `stet test --scripts` runs the tests.

These are proved, for any records once they've been read:
- **Rejections.** The records are rejected exactly when one of them meets one of the four cases in
  "Keeping the records". The rejection has the first such record's date, the first of those reasons
  that applies, and the right numbers.
- **Birds.** Each day's living birds are those placed less those lost and shipped. Bird-days add up the
  birds that began each day. No day after the last birds have gone has a weight, a gain or an FCR.
- **Measured weights.** A day's measured weight is its usable sample's average, or else the average of
  a large enough load, and a smaller load never gives one. A sample's average is never more than 8
  times one of its birds, or less than an eighth.
- **Estimates.** An estimate is on the straight line between the weights around it, and is never
  outside them. In the table, a weight has `~` just when it's an estimate.
- **Each day's figures.** Feed, gain, FCR and uniformity are as "How it counts" says, for weights that
  are rounded to the milligram. Shipped birds count at exactly the scale's weight.
- **Unavailable figures.** The table shows `n/a` in just these cases: uniformity on a day with no usable
  sample; weight, gain and FCR on a day with no measured weight then or later; and FCR when the gain
  counts as none.
- **The summary.** Its deaths, culls, bird-days and Shipped figures cover every record. Its living, dead,
  culled and shipped birds add up to those placed. Its FCR and uniformity are for the days that
  "Running it" says.
- **Settlement.** There's one just when birds were shipped and none is alive. Its FCR and livability
  are as described above, no sample changes them, and livability is never over 100%.
- **Recent FCR.** Its period, its gain, when it's unavailable and which day makes it rough are as "The
  last few days" says. It has the feed of each of its days once, and of no other day. Asking for it
  changes nothing else in the ledger.
- **Rounding.** Averages, estimates, uniformity, livability and FCR are rounded to the nearest, with
  halves away from zero. So are weights and gains when they're written out.
- **Losses can't fake a gain.** If no bird in a usable sample and no load's average is above the
  starting weight, no row of the table has an FCR. Recent FCR and Settlement may still have one.
- **Losses can't cost a gain.** If no day's weight and no load's average is below the starting weight,
  the flock's gain is at least what its living birds gained.

Two things are proved about reading the records as well:
- The check on a load passes just those that the first rule for loads allows.
- No file, with any accepted options, can cause an overflow or a crash while the records are read and
  the ledger is worked out and laid out. That doesn't cover writing an error message, or running out
  of memory. The whole ledger is held in memory.

These are only tested:
- **Rounding never gives an FCR to a flock or a period that gained nothing.** Generated flocks are
  compared with their gain in exact fractions. For a period, some are the last birds of a far larger
  flock, and some ship loads. For the running FCR, loads have just a few examples.
- **The options and the CSV are read rightly.** Generated records are read back from untidy layouts,
  and damaged files are tried. Files with stray quotes and other slips have to be refused, or have
  every day read. So do files of whole records that quotes join into one row.
- **Each figure is printed in its place,** with the right decimals and words, including the mark on a
  rough Recent FCR. The table, the summary and a rejection's message are compared with a model that
  follows each bird, on generated options and records for up to 60 birds. The examples above are tests
  too.
- **Files, pipes and exit codes work as described.** Scripts also run the built program on a century
  of records, and on the largest counts and weights.
