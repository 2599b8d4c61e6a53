// The table and the summary of a flock that ships no birds.
import server/scenarios
import ../fixtures { csv, ten_weights }
import ../main { key, printed, run_flock }

with scenarios

test "the ledger has a line for each day, a key and a summary" {
  records =
    csv(["2027-03-01,2,1,1.5,", "2027-03-02,0,0,2,{ten_weights}", "2027-03-03,0,0,2.25,70 90"])
  expect run_flock("- --birds 100 --weight 40", records) == printed("""
    Date        Deaths  Culls  Alive  Bird-days  Weighed  Uniformity  Weight g  Feed kg  Gain kg    FCR
    2027-03-01       2      1     97        100        0         n/a     ~50.0    1.500    1.000  1.500
    2027-03-02       0      0     97        197       10      80.00%      60.0    3.500    1.970  1.777
    2027-03-03       0      0     97        294        2         n/a       n/a    5.750      n/a    n/a

    {key(min_sample: 10)}

    Birds            97 alive of 100, with 2 dead and 1 culled
    Bird-days        294 through 2027-03-03
    Feed conversion  1.777 through 2027-03-02, adjusted for losses
    Uniformity       80.00% within 10% of the average on 2027-03-02

    """)
}

test "a spreadsheet's untidy export gives a ledger across a leap day" {
  records = "\u{feff},,\r\n"
    + "Culls, DATE ,notes,Weights_g,feed_kg,deaths\r\n"
    + "0,2028-02-28,\"hot, humid\",, 2.5 ,1\r\n\r\n,,,,,\r\n"
    + "1,2028-02-29,,,3,0\r\n"
    + "0,2028-03-01,,184 185 215 216,3.5,0\r\n"
  outcome = run_flock("- --birds 100 --weight 140 --within 7.5 --min-sample 4", records)
  expect outcome == printed("""
    Date        Deaths  Culls  Alive  Bird-days  Weighed  Uniformity  Weight g  Feed kg  Gain kg    FCR
    2028-02-28       1      0     99        100        0         n/a    ~160.0    2.500    2.000  1.250
    2028-02-29       0      1     98        199        0         n/a    ~180.0    5.500    3.980  1.382
    2028-03-01       0      0     98        297        4      50.00%     200.0    9.000    5.940  1.515

    {key(min_sample: 4)}

    Birds            98 alive of 100, with 1 dead and 1 culled
    Bird-days        297 through 2028-03-01
    Feed conversion  1.515 through 2028-03-01, adjusted for losses
    Uniformity       50.00% within 7.5% of the average on 2028-03-01

    """)
}

test "the summary says why a figure is unavailable" {
  records = csv(["2027-03-01,0,0,1,50 70", "2027-03-02,0,0,1,39 41"])
  expect run_flock("- --birds 100 --weight 40", records).stdout.ends_with("""
    Feed conversion  unavailable: no sample has 10 birds or more (see --min-sample)
    Uniformity       unavailable: no sample has 10 birds or more (see --min-sample)

    """)

  // The first day had a ratio, but it's out of date.
  expect run_flock("- --birds 100 --weight 40 --min-sample 2 --within 2.5", records).stdout
    .ends_with("""
      Feed conversion  unavailable: no weight was gained through 2027-03-02
      Uniformity       100.00% within 2.5% of the average on 2027-03-02

      """)
}

test "a flock may have no records yet" {
  expect run_flock("- --birds 100 --weight 40", csv([]))
    == printed("There are no daily records yet.\n")
}
