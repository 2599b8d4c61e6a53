# flock

Turns a poultry grower's daily records into a running ledger of bird-days, feed conversion adjusted
for losses, and weight uniformity.

    stet build -o tmp/flock
    tmp/flock examples/broilers.csv --birds 500 --weight 42

prints

    Date        Deaths  Culls  Alive  Bird-days  Weighed  Uniformity  Weight g  Feed kg  Gain kg    FCR
    2027-03-01       3      0    497        500        0         n/a     ~56.3    6.500    7.167  0.907
    2027-03-02       2      1    494        997        0         n/a     ~70.7   14.900   14.290  1.043
    2027-03-03       1      0    493       1491       10      80.00%      85.0   25.200   21.371  1.179
    2027-03-04       0      2    491       1984        0         n/a    ~109.2   37.000   33.306  1.111
    2027-03-05       1      0    490       2475        3         n/a    ~133.4   50.300   45.192  1.113
    2027-03-06       0      0    490       2965        0         n/a    ~157.6   65.500   57.054  1.148
    2027-03-07       0      1    489       3455       12      83.33%     181.8   82.600   68.916  1.199
    2027-03-08       1      0    488       3944        0         n/a       n/a  101.800      n/a    n/a

    Feed, gain and FCR (feed conversion) are running figures, and gain includes the lost birds'.
    ~ is estimated between samples. n/a is unavailable: uniformity needs 10 birds weighed that day,
    weight and gain need such a sample that day or later, and FCR also needs a gain above 1 mg a bird.

    Birds            488 alive of 500, with 8 dead and 4 culled
    Bird-days        3944 through 2027-03-08
    Feed conversion  1.199 through 2027-03-07, adjusted for losses
    Uniformity       83.33% within 10% of the average on 2027-03-07

| Option | Meaning |
|-|-|
| `--birds N` | How many birds the flock started with. |
| `--weight GRAMS` | Their average weight at the start. |
| `--within PERCENT` | A uniform bird is this close to its sample's average. 10 by default. |
| `--min-sample N` | A sample of fewer birds is too thin to use. 10 by default, and at least 2. |

It exits with 1 if it refuses the records, 2 for a wrong option or a file that it can't open, and 3
if it can't write the ledger. A closed pipe, as with `| head`, ends it quietly with 141.

## The records
A CSV file, or `-` for standard input, with one row for every day, in order:

    date,deaths,culls,feed_kg,weights_g
    2027-03-02,2,1,8.4,
    2027-03-03,1,0,10.3,84 79 91 88 72 86 90 83 95 82

`feed_kg` is what the whole flock ate that day. `weights_g` has each weighed bird's weight, with
spaces between them, and is the only cell that may be empty. Other columns, such as notes, are ignored.

A quoted cell may span lines, but the check for stray quotes can then refuse a real note that looks
like a record, such as "pens 1, 2, 3, 4". If it does, put the note on one line.

A record is rejected with its date, and no ledger is printed, if:
- It isn't for the next day.
- It loses more birds than were alive.
- It has any weights, and its day began with no birds alive. Weights from the day that the last birds
  are lost are used, and later records may still have feed.
- Its heaviest weight is more than 8 times its lightest, even in a thin sample. Exactly 8 times is
  accepted, which leaves room for a real runt. This catches `15500` or `1 550` typed for `1550`. But
  one day is never compared with another, and a smaller slip, or a whole sample in the wrong unit, is
  still believed.

## How it counts
- **Bird-days.** A bird counts for the whole of the day on which it's lost. Alive is at the day's end.
- **Weight.** The starting weight is at the beginning of the first day, and a sample is at the end
  of its day. Between them, weight follows a straight line. A thin sample is left out, and nothing is
  projected past the last usable one. So a new sample fills in the days since the one before it.
- **Gain** is what the living birds weigh, plus what the lost ones weighed, less what the flock weighed
  at the start. A lost bird is taken to weigh the flock's average for the day it was lost.
- **Feed conversion (FCR)** is all the feed so far over that gain. A gain of up to 1 mg for each bird
  placed counts as none, since rounding the weights to the milligram can add that much.
- **Uniformity** is for one day's sample. A bird exactly on the edge of the band is inside it.

## What's proved and what's tested
Proved, for any records once they've been read:
- They're rejected exactly when one isn't for the next day, loses more birds than were alive, has
  weights on a day that began with no birds, or has a weight more than 8 times another. The rejection
  has the first such record's date, the first of those reasons that's true of it, and the right numbers.
- No day after the last birds are lost has a weight, a gain or an FCR. No usable sample's average is
  more than 8 times one of its birds, or less than an eighth of one.
- Each day's living birds are those placed less those lost, and bird-days add up the birds that
  began each day.
- A sample's average is right to the nearest milligram. An estimate is the nearest milligram to the
  line between the rounded weights around it, and is never outside them.
- Each day's feed, gain, FCR and uniformity are as described above. A figure is unavailable just when
  the key says that it is, and just then is it written as unavailable.
- The summary's deaths, culls and bird-days cover every record, and its living, dead and culled birds
  add up to those placed. Its FCR and uniformity are those of the latest usable sample's day.
- Averages, estimates, uniformity and FCR are rounded to the nearest, with halves away from zero.
- If no bird in a usable sample outweighed the start, no day has an FCR, whatever was lost. And if no
  day's weight is below the start, losses never take away from the survivors' gain.

Also proved:
- The function that writes weights, feed, gain and FCR rounds in that same way, and writes the right
  digits for the number that it's given.
- No file, with any options that are accepted, can make reading the records, working out the figures
  or laying them out overflow or panic. That doesn't cover running out of memory: the whole ledger is
  held there.

The proofs stop at the figures. Gain is exact for weights that are already rounded to the milligram,
and not for the unrounded averages. These are only tested:
- **Rounding never gives an FCR to a flock that gained nothing.** Generated flocks are compared with
  their gain in exact fractions.
- **Reading the options and the CSV rightly.** Generated records are read back from untidy layouts,
  and damaged files are tried. Files with stray quotes and other slips have to be refused, or have
  every day read.
- **Putting each figure in its place,** with the right decimals and words. The table, the summary and
  a rejection's message are compared with a model that follows each bird, on generated options and
  records for up to 60 birds. The example above is a test too.
- **Files, pipes and exit codes.** Scripts also run the built program on a century of records, and on
  the largest counts and weights.
