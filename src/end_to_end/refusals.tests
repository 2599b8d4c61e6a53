// The records that the command refuses, and the nearest ones that it accepts.
import server/scenarios
import ../fixtures { csv, csv_with_loads }
import ../main { key, printed, refused, run_flock }

with scenarios

// Records that can't be read.

test "records that can't be read are refused" {
  expect run_flock("- --birds 100 --weight 40", csv(["2027-03-01,0,0,1,40,41"]))
    == refused("a row has a different number of cells than the header, on line 2")
  expect run_flock("- --birds 100 --weight 40", [0xff])
    == refused("the records aren't UTF-8 text. Save them as CSV UTF-8")
}

// Rows that span lines.

test "four ditto marks can't drop a day's deaths, or turn its culls into a load" {
  records = """
    house,date,deaths,culls,feed_kg,ration,litter,weights_g,shipped,shipped_kg,notes
    A,2027-03-01,3,0,6.5,starter,dry,,,,fine
    A,2027-03-02,2,1,8.4,",damp,,,,hot
    ",2027-03-03,40,12,10.3,",wet,,,,"

    """
  outcome = run_flock("- --birds 500 --weight 42", records)
  expect outcome.exit_code == 1 and outcome.stdout == ""
  expect outcome.stderr.starts_with("flock: line 3: ")
}

test "ditto marks with a lone CR between them can't drop a day" {
  records = """
    date,deaths,culls,feed_kg,weights_g,notes
    2027-03-01,3,0,6.5,,"\r2027-03-02,50,0,8.4,,"

    """
  outcome = run_flock("- --birds 500 --weight 42", records)
  expect outcome.exit_code == 1 and outcome.stdout == ""
  expect outcome.stderr.starts_with("flock: line 2: ")
}

test "a header that spans lines is refused with the line that it begins on" {
  records = "\ndate,deaths,culls,feed_kg,weights_g,\"Water\nlitres\"\n2027-03-01,0,0,1,,90\n"
  expect run_flock("- --birds 100 --weight 42", records) == refused(
    "line 2: a quote runs on into the next line, "
      + "so remove any ditto mark, or put the whole row on one line"
  )
}

test "a note may span lines with two commas, or have more on one line" {
  records = """
    date,deaths,culls,feed_kg,weights_g,notes
    2027-03-01,3,0,6.5,,"hot, humid, fans on
    all day"
    2027-03-02,50,0,8.4,68 72,"pens 1, 2, 3, 4"

    """
  expect run_flock("- --birds 500 --weight 42 --min-sample 2", records).stdout.ends_with("""
    Birds            447 alive of 500, with 53 dead and 0 culled
    Bird-days        997 through 2027-03-02
    Feed conversion  1.067 through 2027-03-02, adjusted for losses
    Uniformity       100.00% within 10% of the average on 2027-03-02

    """)
}

// Wrong dates, and too many birds lost or shipped.

test "an impossible record is rejected with its date, and no ledger is printed" {
  expect run_flock("- --birds 100 --weight 40", csv(["2027-03-01,90,0,1,", "2027-03-02,6,5,1,"]))
    == refused("2027-03-02: 6 dead and 5 culled is more than the 10 alive that day")
  expect run_flock("- --birds 100 --weight 40", csv(["2027-03-01,0,0,1,", "2027-03-03,0,0,1,"]))
    == refused(
      "2027-03-03: this record follows 2027-03-01, but there must be one for each day, in order"
    )
}

test "a day can't lose and ship more birds than it had" {
  records = csv_with_loads(["2027-04-01,0,0,16,,40,80", "2027-04-02,2,1,10,,58,121.8"])
  expect run_flock("- --birds 100 --weight 1900", records)
    == refused("2027-04-02: 2 dead, 1 culled and 58 shipped is more than the 60 alive that day")
}

// Weights from an empty house.

test "weights from an empty house are rejected" {
  records = csv(["2027-03-01,0,0,1,50 50", "2027-03-02,0,100,1,", "2027-03-03,0,0,0,900 900"])
  expect run_flock("- --birds 100 --weight 42 --min-sample 2", records)
    == refused("2027-03-03: this record has weights, but no birds were left to weigh")
}

test "even a thin sample is rejected, days after the last birds were lost" {
  records = csv(["2027-03-01,60,40,1,", "2027-03-02,0,0,0,", "2027-03-03,0,0,0,900"])
  expect run_flock("- --birds 100 --weight 42", records)
    == refused("2027-03-03: this record has weights, but no birds were left to weigh")
}

test "weights are rejected once the last birds have been shipped" {
  records = csv_with_loads(["2027-04-01,0,0,16,,100,200", "2027-04-02,0,0,0,2000,,"])
  expect run_flock("- --birds 100 --weight 1900", records)
    == refused("2027-04-02: this record has weights, but no birds were left to weigh")
}

test "birds may be weighed on their last day, and feed still counts after it" {
  records = csv(["2027-03-01,0,0,1,50 50", "2027-03-02,0,100,1,58 62", "2027-03-03,0,0,0.5,"])
  expect run_flock("- --birds 100 --weight 42 --min-sample 2", records) == printed("""
    Date        Deaths  Culls  Alive  Bird-days  Weighed  Uniformity  Weight g  Feed kg  Gain kg    FCR
    2027-03-01       0      0    100        100        2     100.00%      50.0    1.000    0.800  1.250
    2027-03-02       0    100      0        200        2     100.00%      60.0    2.000    1.800  1.111
    2027-03-03       0      0      0        200        0         n/a       n/a    2.500      n/a    n/a

    {key(min_sample: 2)}

    Birds            0 alive of 100, with 0 dead and 100 culled
    Bird-days        200 through 2027-03-03
    Feed conversion  1.111 through 2027-03-02, adjusted for losses
    Uniformity       100.00% within 10% of the average on 2027-03-02

    """)
}

// Weights that are too far apart.

test "one mistyped weight has its record rejected" {
  (typed, heaviest, lightest) = each(
    ("15500", "15500", "1450"),
    ("1 550", "1520", "1"),
    ("1.550", "1520", "1.55"),
    ("15", "1520", "15"),
  )

  arguments = "- --birds 1000 --weight 1405"
  row = "2027-04-01,0,0,160,1450 1480 1500 1500 1520 1500 1490 1510 1500"
  expect run_flock(arguments, csv(["{row} 1550"])).stdout.contains("Feed conversion  1.684 ")

  // It comes before a later record's fault.
  later = each("", "2027-04-02,1001,0,160,\n")
  expect run_flock(arguments, csv(["{row} {typed}"]) + later) == refused(
    "2027-04-01: the heaviest weight, {heaviest} g, is more than 8 times the lightest, {lightest} g"
  )
}

test "weights a milligram over 8 times apart are rejected, even in a thin sample" {
  records = csv(["2027-04-01,0,0,16,", "2027-04-02,1,0,16,1600.001 200"])
  expect run_flock("- --birds 100 --weight 1100", records) == refused(
    "2027-04-02: the heaviest weight, 1600.001 g, is more than 8 times the lightest, 200 g"
  )
}

test "a runt may weigh exactly an eighth of the heaviest bird" {
  records = csv(["2027-04-01,1,0,16,200 1500 1500 1600"])
  expect run_flock("- --birds 100 --weight 1100 --min-sample 4", records) == printed("""
    Date        Deaths  Culls  Alive  Bird-days  Weighed  Uniformity  Weight g  Feed kg  Gain kg    FCR
    2027-04-01       1      0     99        100        4       0.00%    1200.0   16.000   10.000  1.600

    {key(min_sample: 4)}

    Birds            99 alive of 100, with 1 dead and 0 culled
    Bird-days        100 through 2027-04-01
    Feed conversion  1.600 through 2027-04-01, adjusted for losses
    Uniformity       0.00% within 10% of the average on 2027-04-01

    """)
}

// Which of several faults is reported.

test "a cell that can't be read is reported before an earlier impossible record" {
  impossible = each("2027-03-01,101,0,1,", "2027-03-01,0,0,1,5 50")
  records = csv([impossible, "2027-03-02,0,x,1,", "2027-03-03,y,0,1,"])
  expect run_flock("- --birds 100 --weight 40", records) == refused(
    `2027-03-02 (line 3): culls should be a whole number of birds, 0 or more, but has "x"`
  )
}

test "feed with too many decimals is refused with its line, even after an impossible record" {
  records = csv(["2027-03-01,101,0,1,", "", "2027-03-02,0,0,1.0005,"])
  expect run_flock("- --birds 100 --weight 42", records) == refused(
    "2027-03-02 (line 4): feed_kg should be a number of kilograms, 0 or more, "
      + `with up to 3 decimals, but has "1.0005"`
  )
}

test "tonnes typed for kilograms are refused, even after an impossible record" {
  records =
    csv_with_loads(["2027-04-01,{each(0, 25_001)},0,3900,,,", "2027-04-02,0,0,4000,,7000,14.7"])
  expect run_flock("- --birds 25000 --weight 1900", records) == refused(
    "2027-04-02 (line 3): shipped_kg should be from 10 g to 200 kg a bird, "
      + "but has 14.7 kg for 7000 shipped"
  )
}

test "a wrong date is reported before too many losses" {
  expect run_flock("- --birds 100 --weight 42", csv(["2027-03-01,0,0,1,", "2027-03-03,101,0,1,"]))
    == refused(
      "2027-03-03: this record follows 2027-03-01, but there must be one for each day, in order"
    )
}

test "too many losses are reported before weights that are too far apart" {
  expect run_flock("- --birds 100 --weight 42 --min-sample 2", csv(["2027-03-01,70,41,1,5 50 50"]))
    == refused("2027-03-01: 70 dead and 41 culled is more than the 100 alive that day")
}
