// What the command prints for a flock that ships birds.
import server/scenarios
import ../fixtures { csv_with_loads, loads_near_a_tenth, settled }
import ../main { key, key_with_loads, printed, run_flock }

with scenarios

// The lines on shipping, and the settlement.

test "the ledger says nothing of shipping if no bird was shipped" {
  records = csv_with_loads(["2027-03-01,1,0,1.5,,,", "2027-03-02,0,1,1.8,68 72,0,0.0"])
  expect run_flock("- --birds 100 --weight 42 --min-sample 2", records) == printed("""
    Date        Deaths  Culls  Alive  Bird-days  Weighed  Uniformity  Weight g  Feed kg  Gain kg    FCR
    2027-03-01       1      0     99        100        0         n/a     ~56.0    1.500    1.400  1.071
    2027-03-02       0      1     98        199        2     100.00%      70.0    3.300    2.786  1.184

    {key(min_sample: 2)}

    Birds            98 alive of 100, with 1 dead and 1 culled
    Bird-days        199 through 2027-03-02
    Feed conversion  1.184 through 2027-03-02, adjusted for losses
    Uniformity       100.00% within 10% of the average on 2027-03-02

    """)
}

test "a flock is followed through a thinning and a final catch to its settlement" {
  records = csv_with_loads([
    "2027-04-01,2,0,150,1900 1950 2000 2000 2000 2000 2000 2000 2050 2100,,",
    "2027-04-02,1,1,160,,300,630",
    "2027-04-03,3,0,120,,,",
    "2027-04-04,0,3,125,,690,1587",
  ])
  expect run_flock("- --birds 1000 --weight 1900", records) == printed("""
    Date        Deaths  Culls  Shipped  Alive  Bird-days  Weighed  Uniformity  Weight g  Feed kg  Gain kg    FCR
    2027-04-01       2      0        0    998       1000       10     100.00%    2000.0  150.000  100.000  1.500
    2027-04-02       1      1      300    696       1998        0         n/a    2100.0  310.000  199.800  1.552
    2027-04-03       3      0        0    693       2694        0         n/a   ~2200.0  430.000  269.400  1.596
    2027-04-04       0      3      690      0       3387        0         n/a    2300.0  555.000  338.700  1.639

    {key_with_loads(min_sample: 10)}

    Birds            0 alive of 1000, with 6 dead, 4 culled and 990 shipped
    Bird-days        3387 through 2027-04-04
    Feed conversion  1.639 through 2027-04-04, adjusted for losses
    Uniformity       100.00% within 10% of the average on 2027-04-01
    Shipped          2217.000 kg, averaging 2239.4 g after 3.4 days
    Settlement       FCR 0.250, livability 99.00%

    """)
}

test "a flock with no measured weight is still settled" {
  records = csv_with_loads([
    "2027-04-01,0,0,1.2,,3,7.5", "2027-04-02,1,0,0.8,,4,10.501", "2027-04-03,0,0,0.5,,,",
  ])
  expect run_flock("- --birds 8 --weight 2400", records) == printed("""
    Date        Deaths  Culls  Shipped  Alive  Bird-days  Weighed  Uniformity  Weight g  Feed kg  Gain kg  FCR
    2027-04-01       0      0        3      5          8        0         n/a       n/a    1.200      n/a  n/a
    2027-04-02       1      0        4      0         13        0         n/a       n/a    2.000      n/a  n/a
    2027-04-03       0      0        0      0         13        0         n/a       n/a    2.500      n/a  n/a

    {key_with_loads(min_sample: 10)}

    Birds            0 alive of 8, with 1 dead, 0 culled and 7 shipped
    Bird-days        13 through 2027-04-03
    Feed conversion  unavailable: no sample has 10 birds or more (see --min-sample)
    Uniformity       unavailable: no sample has 10 birds or more (see --min-sample)
    Shipped          18.001 kg, averaging 2571.6 g after 1.6 days
    Settlement       FCR 0.139, livability 87.50%

    """)
}

// Which loads give their day's weight.

test "a sample gives its day's weight beside a heavier load, and the settlement waits" {
  records = csv_with_loads([
    "2027-04-01,0,0,16,,0,0",
    "2027-04-02,2,0,18,1950 2000 2050,30,69.5",
    "2027-04-03,0,0,12,,2,4.4",
  ])
  expect run_flock("- --birds 100 --weight 1800 --min-sample 3", records) == printed("""
    Date        Deaths  Culls  Shipped  Alive  Bird-days  Weighed  Uniformity  Weight g  Feed kg  Gain kg    FCR
    2027-04-01       0      0        0    100        100        0         n/a   ~1900.0   16.000   10.000  1.600
    2027-04-02       2      0       30     68        200        3     100.00%    2000.0   34.000   29.500  1.153
    2027-04-03       0      0        2     66        268        0         n/a       n/a   46.000      n/a    n/a

    {key_with_loads(min_sample: 3)}

    Birds            66 alive of 100, with 2 dead, 0 culled and 32 shipped
    Bird-days        268 through 2027-04-03
    Feed conversion  1.153 through 2027-04-02, adjusted for losses
    Uniformity       100.00% within 10% of the average on 2027-04-02
    Shipped          73.900 kg, averaging 2309.4 g after 2.1 days
    Settlement       unavailable: 66 still alive

    """)
}

test "a load of the minimum sample gives a weight, and one a bird smaller doesn't" {
  records = csv_with_loads([
    "2027-04-01,0,0,15,,9,19.8",
    "2027-04-02,1,0,14,1700 1750,10,20",
    "2027-04-03,0,0,13,,9,18.9",
  ])
  expect run_flock("- --birds 100 --weight 1800", records) == printed("""
    Date        Deaths  Culls  Shipped  Alive  Bird-days  Weighed  Uniformity  Weight g  Feed kg  Gain kg    FCR
    2027-04-01       0      0        9     91        100        0         n/a   ~1900.0   15.000   12.700  1.181
    2027-04-02       1      0       10     80        191        2         n/a    2000.0   29.000   21.800  1.330
    2027-04-03       0      0        9     71        271        0         n/a       n/a   42.000      n/a    n/a

    {key_with_loads(min_sample: 10)}

    Birds            71 alive of 100, with 1 dead, 0 culled and 28 shipped
    Bird-days        271 through 2027-04-03
    Feed conversion  1.330 through 2027-04-02, adjusted for losses
    Uniformity       unavailable: no sample has 10 birds or more (see --min-sample)
    Shipped          58.700 kg, averaging 2096.4 g after 2.0 days
    Settlement       unavailable: 71 still alive

    """)
}

test "a load of exactly a tenth of its day's birds gives a weight, and a smaller one doesn't" {
  expect run_flock("- --birds 219 --weight 1900", loads_near_a_tenth) == printed("""
    Date        Deaths  Culls  Shipped  Alive  Bird-days  Weighed  Uniformity  Weight g  Feed kg  Gain kg    FCR
    2027-04-01       0      0       19    200        219        0         n/a   ~2000.0   32.000    6.700  4.776
    2027-04-02       0      0       20    180        419        0         n/a    2100.0   62.000   26.700  2.322
    2027-04-03      20      0       17    143        599        0         n/a       n/a   90.000      n/a    n/a

    {key_with_loads(min_sample: 10)}

    Birds            143 alive of 219, with 20 dead, 0 culled and 56 shipped
    Bird-days        599 through 2027-04-03
    Feed conversion  2.322 through 2027-04-02, adjusted for losses
    Uniformity       unavailable: no sample has 10 birds or more (see --min-sample)
    Shipped          85.200 kg, averaging 1521.4 g after 2.0 days
    Settlement       unavailable: 143 still alive

    """)
}

test "ten runts that are sold don't set the whole flock's weight" {
  with_runts = settled.replace("2027-04-07,7,1,3230,,,", "2027-04-07,7,1,3230,,10,12")
  records = with_runts.lines()[..39].join("\n")
  lines = run_flock("- --birds 25000 --weight 42", records).stdout.lines()
  expect lines[36..39].join("\n") == """
    2027-04-05      13      2     7000  17305     885646        0         n/a    2220.0  85750.000  53416.672  1.605
    2027-04-06      12      2        0  17291     902951        0         n/a       n/a  88940.000        n/a    n/a
    2027-04-07       7      1       10  17273     920242        0         n/a       n/a  92170.000        n/a    n/a
    """
  expect lines.last_items(6).join("\n") == """
    Birds            17273 alive of 25000, with 580 dead, 137 culled and 7010 shipped
    Bird-days        920242 through 2027-04-07
    Feed conversion  1.605 through 2027-04-05, adjusted for losses
    Uniformity       91.67% within 10% of the average on 2027-04-04
    Shipped          15552.000 kg, averaging 2218.5 g after 36.0 days
    Settlement       unavailable: 17273 still alive
    """
}
