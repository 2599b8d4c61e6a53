# Reviews

## 2027-01-06, at a825d2b
**No bug was found.**

### What was tried
All of it on the built program:
- 12,000 random flocks against a separate model in exact fractions, with loads, `--last`, leap days,
  the edge of each rejection, and growth of a milligram either way. Every figure in the table and
  the Recent FCR, Shipped and Settlement lines agreed. No day or period that gained nothing had an
  FCR. The 23 given cases pass.
- Byte-order marks, line endings, encodings, Unicode spaces, odd numbers, dates and options, ditto
  marks, notes that look like records, a row or a file given twice, and the ledger piped back in.
- A link, a pipe, a folder, closed input and output, a full disk, and examples/settled.csv cut short
  at every byte.
- 3.65 million days (6 s), and 9 million weights, a million columns or blank rows, and cells of
  10 MB (each under a second).

### For the owner to decide
These follow the rules as written, so they aren't counted as bugs. But each gives a figure that could
mislead a grower, with exit code 0 and no warning. The worst come first. The input is
examples/settled.csv with `--birds 25000 --weight 42`, changed as described. Unchanged, it settles at
1.674, and `--last 7` gives 2.409.

1. **Should a few birds that are sold set the whole flock's weight?** End the file on 04-07, and ship
   10 runts that day (`10,12`). All 17,273 birds left drop from 2220 g to 1200 g, and Feed conversion
   is 2.577. With 9 runts (`9,10.8`) it stays at 1.605, through 04-05.
2. **Should a load be checked against the flock's last weight?** Cut the file's last digit off, so that
   47540 kg is 4754. It settles at **5.202**, on birds of 276 g that weighed 2220 g six days before.
   With both loads in pounds (34260 and 104808), it settles at 0.759.
3. **Should Recent FCR start or end on a thinning's average?** Make the thinning a pick of heavy birds
   (17500 kg, and 45580 kg for the final catch, which is the same total). `--last 6` goes from 2.124
   to **7.834**, though the day before is measured, which README.md calls the best case. With the
   file ending on that thinning, `--last 1` gives 0.585.
4. **Is a sample on a thinning day taken before the catch, or after?** It's counted as after, since
   README.md puts a sample at the end of its day. End the file on 04-05, with a sample of ten birds
   of 2280 g and a load of 17500 kg. If they were weighed before the catch, the heavy birds' extra
   1540 kg counts twice. Feed conversion is 1.520 for 1.563, and `--last 1` gives 1.185 for 2.020.
5. **Should one day's sample or feed be checked against another's?** With 04-04's sample in kilograms,
   `--last 7` gives 0.383, while Feed conversion looks normal at 1.686. With that day's feed typed as
   43500 for 4350, it settles at 2.294.
6. **Should feed in an empty house count in the settlement?** Add `2027-04-12,0,0,3000,,,`, such as
   the next flock's first feed. It settles at 1.721.
7. **Should ignored columns be named?** Head the loads `birds_shipped,kg_shipped`. Both are ignored, so
   24223 birds are "alive" after the final catch, and there's no settlement.
8. **Should a period's margin for rounding go by the birds placed?** In another file, 2 birds are left
   of 25,000, and each gains 10 g in a day. The table's gain rises by 0.020 kg, but `--last 1` says
   "no weight was gained".

## 2027-01-06, second review, at 739b546
**Two bugs were found.** In each, ditto marks drop a day with exit code 0 and no warning. Both need an
unusual file. README.md says that a file with stray quotes has to be refused or have every day read,
and NOTES.md that a stray quote is refused in any column.

### Bugs
1. **Four ditto marks lose the last day, and turn its culls into a load.** Run this with
   `--birds 500 --weight 42`:

       house,date,deaths,culls,feed_kg,ration,litter,weights_g,shipped,shipped_kg,notes
       A,2027-03-01,3,0,6.5,starter,dry,,,,fine
       A,2027-03-02,2,1,8.4,",damp,,,,hot
       ",2027-03-03,40,12,10.3,",wet,,,,"

   It should be refused, or else give what it does without the marks: `442 alive of 500, with 45 dead
   and 13 culled`, through 03-03, with no FCR. Instead the ledger ends on 03-02, with **`482 alive of
   500, with 5 dead, 1 culled and 12 shipped`**. The 40 deaths are gone. It shows one bird weighed,
   10.300 kg shipped and a Feed conversion of 0.037, though no bird was weighed or shipped. With a row
   for 03-04 added, it's refused for the gap in the dates.
2. **Two ditto marks lose the last day if the line between them ends in a lone CR.** This is less
   likely still, since it takes mixed line endings.

       printf 'date,deaths,culls,feed_kg,weights_g,notes\n2027-03-01,3,0,6.5,,"\r2027-03-02,50,0,8.4,,"\n' |
         tmp/main - --birds 500 --weight 42

   It should be refused, as it is without the marks, or with LF for the CR. Or else it should show
   447 alive. Instead it shows **`497 alive of 500, with 3 dead`**, and has no row for 03-02.

### What was tried
All of it on the built program, where the first review didn't look:
- Every way to put ditto marks on two rows, with up to four extra columns anywhere among the seven, or
  five among the five. Of 772,122 files, the 31,376 that are valid CSV with full rows were run. Four
  weren't refused, all like bug 1. None of those had fewer than four extra columns.
- 20,000 random flocks in untidy CSV, with several faults at once and numbers such as `1.5E+03`,
  against a separate model. The Birds, Bird-days, Feed conversion and Uniformity lines all agreed. So
  did which fault is reported, with its date, line and numbers.
- Pipes that stall for over a minute or don't block, a terminal, a reset socket, signals, a limit on
  the output's size, a file replaced while it's read, odd file names and repeated options.
- 17 shapes of file meant to be slow, such as millions of quotes, spaces or zeros. Each took under
  0.3 s.

### For the owner to decide
These follow the rules as written, and add to the eight above. The input is examples/settled.csv with
`--birds 25000 --weight 42`, unless another is given.

9. **Should culled runts count at the survivors' weight?** Start 100 birds at 950 g: 90 of 1000 g, and
   10 of 500 g. Cull the runts on day 1, feed 9 kg, and weigh ten of the rest. No bird grew, but it
   shows a gain of 5.000 kg and an FCR of 1.800.
10. **Should Recent FCR say when it rests on a long straight line?** End the file on 04-04, and keep
    only that day's sample. `--last 7` gives **2.774** for 1.744, which looks like a very poor week.
11. **Should a thin sample be checked against the flock's weight?** Type 04-06's feed as `3,190`. That's
    refused for its number of cells, but not once a comma is taken off the row's end. Then it's 3 kg
    of feed and one bird of 190 g, and the flock settles at 1.623 for 1.674.
12. **Is 8 times too wide for a dropped first digit?** Type 04-04's first 2332 as 332. Uniformity is
    41.67% for 91.67%, and `--last 7` gives 1.717 for 2.409.
13. **Should Settlement be shown when the records begin after placement?** Leave out the first week,
    and give `--birds 24749 --weight 187.6`. It settles at 1.616 and 97.87%, for 1.674 and 96.89%.
14. **Should the starting weight have a range, as a load has?** With the first week alone and
    `--weight 0.042`, in kilograms, Feed conversion is 0.784 for 1.010.
15. **Should a one-line note be refused because the weights span lines?** With the note
    `"pens 1, 2, 3, 4"` on such a row, the message says to put the note on one line, where it already is.
