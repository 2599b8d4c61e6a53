// The Recent FCR line that --last adds.
import server/scenarios
import ../fixtures { csv, csv_with_loads, loads_near_a_tenth, settled }
import ../main { key, key_with_loads, printed, run_flock }

with scenarios

const four_days = csv([
  "2027-03-01,0,0,5,",
  "2027-03-02,0,0,6,135 145",
  "2027-03-03,2,0,8,",
  "2027-03-04,0,1,10,230 250",
])

// The period and its figure.

test "the last days are a whole number, 1 or more" {
  days = each("0", "-1", "1.5", "7d", "week", "")
  outcome = run_flock("- --birds 100 --weight 40 --min-sample 2 --last {days}", four_days)
  expect outcome.exit_code == 2 and outcome.stdout == "" and outcome.stderr.contains("--last")
  expect run_flock("--help").stdout.contains("--last DAYS")
}

test "the last days' feed conversion comes straight after the flock's" {
  (days, figure) = each((2, "1.818 from 2027-03-03"), (30, "1.457 from 2027-03-01"))
  expect run_flock("- --birds 100 --weight 40 --min-sample 2 --last {days}", four_days)
    == printed("""
      Date        Deaths  Culls  Alive  Bird-days  Weighed  Uniformity  Weight g  Feed kg  Gain kg    FCR
      2027-03-01       0      0    100        100        0         n/a     ~90.0    5.000    5.000  1.000
      2027-03-02       0      0    100        200        2     100.00%     140.0   11.000   10.000  1.100
      2027-03-03       2      0     98        300        0         n/a    ~190.0   19.000   15.000  1.267
      2027-03-04       0      1     97        398        2     100.00%     240.0   29.000   19.900  1.457

      {key(min_sample: 2)}

      Birds            97 alive of 100, with 2 dead and 1 culled
      Bird-days        398 through 2027-03-04
      Feed conversion  1.457 through 2027-03-04, adjusted for losses
      Recent FCR       {figure} through 2027-03-04
      Uniformity       100.00% within 10% of the average on 2027-03-04

      """)
}

test "the last days end on a measured weight, and may follow an estimate" {
  records = four_days + "2027-03-05,1,0,12,\n2027-03-06,0,0,13,400\n"
  expect run_flock("- --birds 100 --weight 40 --min-sample 2 --last 1", records) == printed("""
    Date        Deaths  Culls  Alive  Bird-days  Weighed  Uniformity  Weight g  Feed kg  Gain kg    FCR
    2027-03-01       0      0    100        100        0         n/a     ~90.0    5.000    5.000  1.000
    2027-03-02       0      0    100        200        2     100.00%     140.0   11.000   10.000  1.100
    2027-03-03       2      0     98        300        0         n/a    ~190.0   19.000   15.000  1.267
    2027-03-04       0      1     97        398        2     100.00%     240.0   29.000   19.900  1.457
    2027-03-05       1      0     96        495        0         n/a       n/a   41.000      n/a    n/a
    2027-03-06       0      0     96        591        1         n/a       n/a   54.000      n/a    n/a

    {key(min_sample: 2)}

    Birds            96 alive of 100, with 3 dead and 1 culled
    Bird-days        591 through 2027-03-06
    Feed conversion  1.457 through 2027-03-04, adjusted for losses
    Recent FCR       2.041 from 2027-03-04 through 2027-03-04, rough: no sample on 2027-03-03
    Uniformity       100.00% within 10% of the average on 2027-03-04

    """)
}

test "the last days may have loads, and end on one" {
  records = csv_with_loads([
    "2027-03-01,0,0,15,2050 2150,,",
    "2027-03-02,1,0,18,,30,69",
    "2027-03-03,0,0,14,,,",
    "2027-03-04,0,1,15,,68,170",
  ])
  expect run_flock("- --birds 100 --weight 2000 --min-sample 2 --last 3", records) == printed("""
    Date        Deaths  Culls  Shipped  Alive  Bird-days  Weighed  Uniformity  Weight g  Feed kg  Gain kg    FCR
    2027-03-01       0      0        0    100        100        2     100.00%    2100.0   15.000   10.000  1.500
    2027-03-02       1      0       30     69        200        0         n/a    2300.0   33.000   30.000  1.100
    2027-03-03       0      0        0     69        269        0         n/a   ~2400.0   47.000   36.900  1.274
    2027-03-04       0      1       68      0        338        0         n/a    2500.0   62.000   43.800  1.416

    {key_with_loads(min_sample: 2)}

    Birds            0 alive of 100, with 1 dead, 1 culled and 98 shipped
    Bird-days        338 through 2027-03-04
    Feed conversion  1.416 through 2027-03-04, adjusted for losses
    Recent FCR       1.391 from 2027-03-02 through 2027-03-04
    Uniformity       100.00% within 10% of the average on 2027-03-01
    Shipped          239.000 kg, averaging 2438.8 g after 3.4 days
    Settlement       FCR 0.259, livability 98.00%

    """)
}

test "the last days may have an FCR, though the flock is still under its starting weight" {
  records = csv(["2027-03-01,0,0,0.4,35 37", "2027-03-02,0,0,0.6,39 41"])
  expect run_flock("- --birds 100 --weight 42 --min-sample 2 --last 1", records) == printed("""
    Date        Deaths  Culls  Alive  Bird-days  Weighed  Uniformity  Weight g  Feed kg  Gain kg  FCR
    2027-03-01       0      0    100        100        2     100.00%      36.0    0.400   -0.600  n/a
    2027-03-02       0      0    100        200        2     100.00%      40.0    1.000   -0.200  n/a

    {key(min_sample: 2)}

    Birds            100 alive of 100, with 0 dead and 0 culled
    Bird-days        200 through 2027-03-02
    Feed conversion  unavailable: no weight was gained through 2027-03-02
    Recent FCR       1.500 from 2027-03-02 through 2027-03-02
    Uniformity       100.00% within 10% of the average on 2027-03-02

    """)
}

// When there's no figure.

test "the last days have no FCR if no day has a measured weight" {
  records = csv(["2027-03-01,0,0,5,", "2027-03-02,1,0,6,135 145"])
  expect run_flock("- --birds 100 --weight 40 --last 7", records) == printed("""
    Date        Deaths  Culls  Alive  Bird-days  Weighed  Uniformity  Weight g  Feed kg  Gain kg  FCR
    2027-03-01       0      0    100        100        0         n/a       n/a    5.000      n/a  n/a
    2027-03-02       1      0     99        200        2         n/a       n/a   11.000      n/a  n/a

    {key(min_sample: 10)}

    Birds            99 alive of 100, with 1 dead and 0 culled
    Bird-days        200 through 2027-03-02
    Feed conversion  unavailable: no sample has 10 birds or more (see --min-sample)
    Recent FCR       unavailable: no sample has 10 birds or more (see --min-sample)
    Uniformity       unavailable: no sample has 10 birds or more (see --min-sample)

    """)
}

test "the last days have no FCR if no weight was gained in them" {
  records = four_days + "2027-03-05,0,0,12,{each("230 250", "220 240")}\n"
  expect run_flock("- --birds 100 --weight 40 --min-sample 2 --last 1", records).stdout.contains(
    "\nRecent FCR       unavailable: no weight was gained from 2027-03-05 through 2027-03-05\n"
  )
}

test "asking for the last days changes nothing if there's no ledger" {
  records = each(csv([]), csv(["2027-03-01,101,0,1,"]), csv(["2027-03-01,x,0,1,"]))
  expect run_flock("- --birds 100 --weight 40 --last 7", records)
    == run_flock("- --birds 100 --weight 40", records)
}

test "there are no last days before the first record" {
  expect run_flock("- --birds 100 --weight 42 --min-sample 2 --last 7", csv([]))
    == printed("There are no daily records yet.\n")
}

// When it's marked as rough.

test "the last days are marked as rough after a thinning of heavy birds" {
  // The two loads have the same total as the README's.
  records = settled.replace("7000,15540", "7000,17500").replace("17223,47540", "17223,45580")
  expect run_flock("- --birds 25000 --weight 42 --last 6", records).stdout.ends_with("""
    Birds            0 alive of 25000, with 626 dead, 151 culled and 24223 shipped
    Bird-days        989294 through 2027-04-11
    Feed conversion  1.682 through 2027-04-11, adjusted for losses
    Recent FCR       7.834 from 2027-04-06 through 2027-04-11, rough: no sample on 2027-04-05
    Uniformity       91.67% within 10% of the average on 2027-04-04
    Shipped          63080.000 kg, averaging 2604.1 g after 40.3 days
    Settlement       FCR 1.674, livability 96.89%

    """)
}

test "the last days are rough if they end on a thinning, though they begin at the first record" {
  expect run_flock("- --birds 219 --weight 1900 --last 5", loads_near_a_tenth).stdout.contains(
    "\nRecent FCR       2.322 from 2027-04-01 through 2027-04-02, rough: no sample on 2027-04-02\n"
  )
}

test "if neither end of the last days has a sample, the day before them is named" {
  records = csv_with_loads(["2027-04-01,0,0,15,,20,42", "2027-04-02,0,0,14,,30,66"])
  expect run_flock("- --birds 100 --weight 2000 --min-sample 2 --last 1", records).stdout.contains(
    "\nRecent FCR       1.750 from 2027-04-02 through 2027-04-02, rough: no sample on 2027-04-01\n"
  )
}

test "an unavailable Recent FCR has no warning" {
  records = csv_with_loads(["2027-04-01,0,0,15,,20,42", "2027-04-02,0,0,14,,30,60"])
  expect run_flock("- --birds 100 --weight 2000 --last 1", records).stdout.contains(
    "\nRecent FCR       unavailable: no weight was gained from 2027-04-02 through 2027-04-02\n"
  )
}

type Weighing = nobody | thin_sample | sample

// The Recent FCR of the last two days, after three whose loads, if any, average `grams`.
fn recent_after_thinnings(earlier: [(Weighing, Bool)], grams: Int) -> Text {
  var rows = List<Text>()
  for at, (weighing, is_thinned) in earlier {
    weights = ["", "2000", "2000 2000"][Int(weighing)]
    load = if is_thinned { "200,{grams / 5}" } else { "," }
    rows.push("2027-04-0{at + 1},1,0,150,{weights},{load}")
  }

  rows.append(["2027-04-04,1,0,150,,,", "2027-04-05,1,0,150,2400 2400,,"])
  outcome = run_flock("- --birds 1000 --weight 1900 --min-sample 2 --last 2", csv_with_loads(rows))
  outcome.stdout.lines().first_where(line => line.starts_with("Recent FCR"))
    else panic("it was asked for")
}

test "which birds the earlier thinnings picked can't change a Recent FCR that has no warning" {
  earlier = List.filled_by(3, _ => (each(Weighing.all), each(false, true)))
  light = recent_after_thinnings(earlier, 1800)
  heavy = recent_after_thinnings(earlier, 2200)
  expect light == heavy or (light.contains(", rough: ") and heavy.contains(", rough: "))
}
