# Reviews

## 2027-01-06, at a825d2b
**No bug was found.**

### What was tried
All of it on the built program:
- 12,000 random flocks against a separate model in exact fractions, with loads, `--last`, leap days,
  the edge of each rejection, and growth of a milligram either way. Every figure in the table and
  the Recent FCR, Shipped and Settlement lines agreed. No day or period that gained nothing had an
  FCR. The 23 given cases pass.
- Byte-order marks, line endings, encodings, Unicode spaces, odd numbers, dates and options, ditto
  marks, notes that look like records, a row or a file given twice, and the ledger piped back in.
- A link, a pipe, a folder, closed input and output, a full disk, and examples/settled.csv cut short
  at every byte.
- 3.65 million days (6 s), and 9 million weights, a million columns or blank rows, and cells of
  10 MB (each under a second).

### For the owner to decide
These follow the rules as written, so they aren't counted as bugs. But each gives a figure that could
mislead a grower, with exit code 0 and no warning. The worst come first. The input is
examples/settled.csv with `--birds 25000 --weight 42`, changed as described. Unchanged, it settles at
1.674, and `--last 7` gives 2.409.

1. **Should a few birds that are sold set the whole flock's weight?** End the file on 04-07, and ship
   10 runts that day (`10,12`). All 17,273 birds left drop from 2220 g to 1200 g, and Feed conversion
   is 2.577. With 9 runts (`9,10.8`) it stays at 1.605, through 04-05.
2. **Should a load be checked against the flock's last weight?** Cut the file's last digit off, so that
   47540 kg is 4754. It settles at **5.202**, on birds of 276 g that weighed 2220 g six days before.
   With both loads in pounds (34260 and 104808), it settles at 0.759.
3. **Should Recent FCR start or end on a thinning's average?** Make the thinning a pick of heavy birds
   (17500 kg, and 45580 kg for the final catch, which is the same total). `--last 6` goes from 2.124
   to **7.834**, though the day before is measured, which README.md calls the best case. With the
   file ending on that thinning, `--last 1` gives 0.585.
4. **Is a sample on a thinning day taken before the catch, or after?** It's counted as after, since
   README.md puts a sample at the end of its day. End the file on 04-05, with a sample of ten birds
   of 2280 g and a load of 17500 kg. If they were weighed before the catch, the heavy birds' extra
   1540 kg counts twice. Feed conversion is 1.520 for 1.563, and `--last 1` gives 1.185 for 2.020.
5. **Should one day's sample or feed be checked against another's?** With 04-04's sample in kilograms,
   `--last 7` gives 0.383, while Feed conversion looks normal at 1.686. With that day's feed typed as
   43500 for 4350, it settles at 2.294.
6. **Should feed in an empty house count in the settlement?** Add `2027-04-12,0,0,3000,,,`, such as
   the next flock's first feed. It settles at 1.721.
7. **Should ignored columns be named?** Head the loads `birds_shipped,kg_shipped`. Both are ignored, so
   24223 birds are "alive" after the final catch, and there's no settlement.
8. **Should a period's margin for rounding go by the birds placed?** In another file, 2 birds are left
   of 25,000, and each gains 10 g in a day. The table's gain rises by 0.020 kg, but `--last 1` says
   "no weight was gained".
