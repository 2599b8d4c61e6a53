// What rounding the weights to the milligram may and may not do to the printed figures.
import server/scenarios
import ../fixtures { csv, csv_with_loads }
import ../main { key, printed, run_flock }

with scenarios

// When figures are rounded.

test "a load's average is rounded to the milligram before it's printed" {
  // These average 50.0495 g.
  records = csv_with_loads(["2027-04-01,0,0,30,,2000,100.099"])
  output = run_flock("- --birds 2000 --weight 40", records).stdout
  expect output.lines()[1].words().get(8) == "50.1"
  expect output.contains("Shipped          100.099 kg, averaging 50.1 g after 1.0 days\n")
}

test "the last days' gain is worked out before it's rounded for printing" {
  records = csv(["2027-03-01,0,0,0.002,40.4 40.4", "2027-03-02,0,0,0.003,42 42"])
  expect run_flock("- --birds 1 --weight 40 --min-sample 2 --last 1", records) == printed("""
    Date        Deaths  Culls  Alive  Bird-days  Weighed  Uniformity  Weight g  Feed kg  Gain kg    FCR
    2027-03-01       0      0      1          1        2     100.00%      40.4    0.002    0.000  5.000
    2027-03-02       0      0      1          2        2     100.00%      42.0    0.005    0.002  2.500

    {key(min_sample: 2)}

    Birds            1 alive of 1, with 0 dead and 0 culled
    Bird-days        2 through 2027-03-02
    Feed conversion  2.500 through 2027-03-02, adjusted for losses
    Recent FCR       1.875 from 2027-03-02 through 2027-03-02
    Uniformity       100.00% within 10% of the average on 2027-03-02

    """)
}

// The allowance for rounding, in the running FCR.

test "there's no FCR when the lost birds gained just what the others lost" {
  // 100 birds gain two thirds of a gram each, and 200 lose one third.
  records = csv(["2027-03-01,100,0,3,42 43 43", "2027-03-02,0,0,3,41 42 42"])
  output = run_flock("- --birds 300 --weight 42 --min-sample 3", records).stdout
  expect output.lines()[2].words().last() == "n/a"
  expect output.contains("Feed conversion  unavailable: no weight was gained through 2027-03-02")
}

test "there's no FCR on the day that chicks get back to their starting weight" {
  // The samples average a sixteenth of a gram under 42 and over it, so the day between is at 42.
  most = "42 ".repeat(15)
  records =
    csv(["2027-03-01,0,0,200,{most}41", "2027-03-02,0,0,220,", "2027-03-03,0,0,240,{most}43"])
  output = run_flock("- --birds 20000 --weight 42", records).stdout
  expect output.lines()[2].words().last() == "n/a"
}

test "there's no FCR when only the rounding of the loads' averages makes a gain" {
  // 6000 birds gain two thirds of a milligram each, and 12000 lose one third.
  records = csv_with_loads(["2027-03-01,3000,0,3,,3000,126.002", "2027-03-02,0,0,3,,12000,503.996"])
  output = run_flock("- --birds 18000 --weight 42", records).stdout
  expect output.contains("Feed conversion  unavailable: no weight was gained through 2027-03-02")
}

// The same, in Recent FCR.

test "1.5 mg a bird is a gain after an exact average, but not after one that was rounded" {
  (day_before, figure) =
    each(("50 50 50", "13.333"), ("50 50 50.001", "unavailable: no weight was gained"))

  records = csv([
    "2027-03-01,0,0,1,{day_before}",
    "2027-03-02,50,0,0.001,50.001 50.001 50.001",
    "2027-03-03,0,0,0.001,50.002 50.002 50.002",
  ])
  expect run_flock("- --birds 100 --weight 40 --min-sample 3 --last 2", records) == printed("""
    Date        Deaths  Culls  Alive  Bird-days  Weighed  Uniformity  Weight g  Feed kg  Gain kg    FCR
    2027-03-01       0      0    100        100        3     100.00%      50.0    1.000    1.000  1.000
    2027-03-02      50      0     50        200        3     100.00%      50.0    1.001    1.000  1.001
    2027-03-03       0      0     50        250        3     100.00%      50.0    1.002    1.000  1.002

    {key(min_sample: 3)}

    Birds            50 alive of 100, with 50 dead and 0 culled
    Bird-days        250 through 2027-03-03
    Feed conversion  1.002 through 2027-03-03, adjusted for losses
    Recent FCR       {figure} from 2027-03-02 through 2027-03-03
    Uniformity       100.00% within 10% of the average on 2027-03-03

    """)
}

test "the last two birds of a large flock have a Recent FCR for what they gained" {
  records =
    csv_with_loads(["2027-04-01,0,0,4500,2500 2500,24998,62495", "2027-04-02,0,0,0.04,2510 2510,,"])
  expect run_flock("- --birds 25000 --weight 2400 --min-sample 2 --last 1", records).stdout
    .ends_with("""
      Birds            2 alive of 25000, with 0 dead, 0 culled and 24998 shipped
      Bird-days        25002 through 2027-04-02
      Feed conversion  1.800 through 2027-04-02, adjusted for losses
      Recent FCR       2.000 from 2027-04-02 through 2027-04-02
      Uniformity       100.00% within 10% of the average on 2027-04-02
      Shipped          62495.000 kg, averaging 2500.0 g after 1.0 days
      Settlement       unavailable: 2 still alive

      """)
}
