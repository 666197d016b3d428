// These tests run the real main on a simulated machine.
import server/scenarios { CommandResult, run_command }

fn with_tool(scene: fn()) { scenarios.run(main, autostart: false, scene) }

// Both simulations have to print it.
fn expect_table(options: Str, expected: Str) {
  expect run_command(options) == CommandResult { stdout: expected }
  expect run_command("{options} --plain") == CommandResult { stdout: expected }
}

fn refusal(message: Str) -> CommandResult {
  CommandResult { exit_code: 2, stderr: "cafe-waits: {message} (see --help)\n" }
}

const morning = "--customers 40,95,80,45 --service 1m:5,2m30s:4,5m:1 --staff 2-4 --too-long 3m"
const sample = "--customers 40,95,80,45,40,60,55,35,30,20 --service 1m:5,2m30s:4,5m:1"

// Tables for all-day plans

// If this table changes, then so has what every saved seed gives.
test "a seed always gives the same table" with scenarios {
  with_tool(() => {
    expected = """
      37 days of 4 hours, with 262.9 customers a day

      Staff  Average wait  Waited over 3m
          2     31m 43.8s           84.3%
          3      4m 32.1s           43.4%
          4         39.9s            7.3%

      """
    expect_table("{morning} --days 37 --seed 7", expected)
  })
}

test "by the hour, the rush shows" with scenarios {
  with_tool(() => {
    expected = """
      2,000 days of 10 hours, with 499.7 customers a day

      Staff  Average wait  Waited over 5m
          3      2m 13.4s           16.0%

      Staff 3, by the hour
      Hour  Customers  Staff  Average wait  Waited over 5m
         1       40.0      3         10.4s            0.1%
         2       94.6      3      4m 37.9s           37.0%
         3       80.0      3      6m 26.4s           48.5%
         4       45.0      3      1m 24.0s            9.3%
         5       39.8      3         11.2s            0.2%
         6       59.8      3         41.3s            1.9%
         7       55.1      3         33.4s            1.3%
         8       35.1      3          9.5s            0.2%
         9       30.2      3          4.8s           <0.1%
        10       20.0      3          1.5s           <0.1%

      """
    expect_table("{sample} --staff 3 --by-hour --days 2000", expected)
  })
}

test "with two kinds of order a colon gives a weight, and a flag may be repeated" with scenarios {
  with_tool(() => {
    options = "--customers 20x2 --service 2m:30,1m --staff 1,2 --days 300 --by-hour --by-hour"
    expected = """
      300 days of 2 hours, with 39.8 customers a day

      Staff  Average wait  Waited over 5m
          1      2m 08.1s           14.0%
          2          9.5s           <0.1%

      Staff 1, by the hour
      Hour  Customers  Staff  Average wait  Waited over 5m
         1       20.1      1      1m 59.0s           12.7%
         2       19.7      1      2m 17.3s           15.2%

      Staff 2, by the hour
      Hour  Customers  Staff  Average wait  Waited over 5m
         1       20.1      2          8.7s           <0.1%
         2       19.7      2         10.3s           <0.1%

      """
    expect run_command("{options}{each("", " --plain --plain")}")
      == CommandResult { stdout: expected }
  })
}

test "plans are printed in the order given, even one that's given twice" with scenarios {
  with_tool(() => {
    options = "--customers 40,95,80 --service 1m:5,2m30s:4,5m:1"
    expected = """
      300 days of 3 hours, with 215.8 customers a day

      Staff  Average wait  Waited over 2m30s  Wages a day
          4         38.9s               8.4%       150.00
          1  1h 59m 17.5s              96.4%        37.50
          2     26m 34.9s              81.1%        75.00
          4         38.9s               8.4%       150.00

      """
    expect_table("{options} --staff 4,1-2,4 --wage 12.5 --too-long 2m30s --days 300", expected)
  })
}

test "a menu may have many kinds, and most options may have zeros before a number" with scenarios {
  with_tool(() => {
    options = "--customers 120x2 --service 20s:9,30s:8,40s:7,50s:6,1m:5,2m:4,3m:3,4m:2,10m"
    expected = """
      100 days of 2 hours, with 244.0 customers a day

      Staff  Average wait  Waited over 0s
          1  1h 31m 05.8s           99.3%
          3      2m 05.3s           65.3%

      """
    expect_table("{options} --staff 01,03 --too-long 0s --days 0100 --seed 007", expected)
  })
}

test "a café that nobody visits has no waits to show" with scenarios {
  with_tool(() => {
    expect run_command(
      "--customers 0x3 --service 1m --staff 1 --days 5{each("", " --by-hour --wage 9")}"
    ) == CommandResult { stdout: "No customers came in 5 days.\n" }
    expect_table(
      "--customers 0x3 --service 1m --staff 1 --shifts 1,0,0 --wage 9 --by-hour --days 5",
      "No customers came in 5 days.\n",
    )
  })
}

// Tables for shift plans

test "shift plans follow the all-day ones, with their staff hours and wages" with scenarios {
  with_tool(() => {
    options = "{sample} --staff 3,4 --shifts 2,5,4,3x4,2x3/3,5,5,3,3,4,3,3,2,2 --wage 15.5"
    expected = """
      2,000 days of 10 hours, with 499.7 customers a day

                    Staff  Average wait  Waited over 5m  Staff hours  Wages a day
                        3      2m 13.4s           16.0%           30       465.00
                        4         19.0s            0.8%           40       620.00
            2,5,4,3x4,2x3         31.2s            1.5%           29       449.50
      3,5,5,3,3,4,3,3,2,2         14.9s            0.3%           33       511.50

      """
    expect_table("{options} --days 2000", expected)
  })
}

test "customers belong to the hour in which they came, whenever they're served" with scenarios {
  with_tool(() => {
    options = "--customers 6,3,0 --service 40m --shifts 3,1,2/3,1,1/1,3,3"
    expected = """
      1 day of 3 hours, with 11.0 customers a day

      Staff  Average wait  Waited over 30m  Staff hours
      3,1,2     29m 34.4s            36.4%            6
      3,1,1     51m 14.8s            36.4%            5
      1,3,3     29m 40.8s            63.6%            7

      Staff 3,1,2, by the hour
      Hour  Customers  Staff  Average wait  Waited over 30m
         1        9.0      3     22m 47.4s            22.2%
         2        2.0      1  1h 00m 05.5s           100.0%
         3        0.0      2             -                -

      Staff 3,1,1, by the hour
      Hour  Customers  Staff  Average wait  Waited over 30m
         1        9.0      3     29m 30.9s            22.2%
         2        2.0      1  2h 29m 02.5s           100.0%
         3        0.0      1             -                -

      Staff 1,3,3, by the hour
      Hour  Customers  Staff  Average wait  Waited over 30m
         1        9.0      1     29m 46.6s            66.7%
         2        2.0      3     29m 15.0s            50.0%
         3        0.0      3             -                -

      """
    expect_table("{options} --too-long 30m --days 1 --seed 4 --by-hour", expected)
  })
}

test "a line is carried through an hour that nobody comes in" with scenarios {
  with_tool(() => {
    options = "--customers 70,0,30,90 --service 2m --shifts 1,1,4,1/1x3,6/4,1x2,2/4,1,4,2"
    expected = """
      100 days of 4 hours, with 192.9 customers a day

        Staff  Average wait  Waited over 5m  Staff hours
      1,1,4,1     43m 44.6s           80.0%            7
        1x3,6     18m 09.0s           48.3%            9
      4,1,1,2     10m 26.4s           50.6%            8
      4,1,4,2      7m 42.3s           38.9%           11

      """
    expect_table("{options} --days 100 --seed 7", expected)
  })
}

test "a shift plan is shown the same however it was typed" with scenarios {
  with_tool(() => {
    options = "--customers 50x3 --service 90s --shifts 2,2x2/1000x3 --staff 2 --wage 1234.05"
    expected = """
      33 days of 3 hours, with 151.5 customers a day

       Staff  Average wait  Waited over 5m  Staff hours   Wages a day
           2         41.4s            1.4%            6      7,404.30
         2x3         41.4s            1.4%            6      7,404.30
      1000x3          0.0s            0.0%        3,000  3,702,150.00

      """
    expect_table("{options} --days 33", expected)
  })
}

test "in a day of one hour, a shift plan has the waits of an all-day plan" with scenarios {
  with_tool(() => {
    options = "--customers 45 --service 2m --staff 2"
    expected = """
      100 days of 1 hour, with 45.2 customers a day

      Staff  Average wait  Waited over 5m  Staff hours  Wages a day
          2      1m 24.4s            5.9%            2        20.00
          2      1m 24.4s            5.9%            2        20.00
          1     17m 31.3s           80.1%            1        10.00

      Staff 2, by the hour
      Hour  Customers  Staff  Average wait  Waited over 5m
         1       45.2      2      1m 24.4s            5.9%

      Staff 2, by the hour
      Hour  Customers  Staff  Average wait  Waited over 5m
         1       45.2      2      1m 24.4s            5.9%

      Staff 1, by the hour
      Hour  Customers  Staff  Average wait  Waited over 5m
         1       45.2      1     17m 31.3s           80.1%

      """
    expect_table("{options} --shifts 2/1 --wage 10 --by-hour --days 100", expected)
  })
}

test "any other comma starts a new hour" with scenarios {
  with_tool(() => {
    options = "--customers 1,200,0,1000,10x2 --service 10s --staff 3 --shifts 1,10,0,4,100x2"
    expected = """
      40 days of 6 hours, with 1,222.9 customers a day

                 Staff  Average wait  Waited over 5m  Staff hours
                     3         16.1s            0.0%           18
      1,10,0,4,100,100          1.8s            0.0%          215

      """
    expect_table("{options} --days 40", expected)
  })
}

// Tables for hours with no servers

test "hours with no servers cost no wages" with scenarios {
  with_tool(() => {
    options = "--customers 60,90,40,0x2,50,70 --service 1m:5,2m30s:4,5m:1"
    expected = """
      500 days of 7 hours, with 310.5 customers a day

              Staff  Average wait  Waited over 5m  Staff hours  Wages a day
                  3      1m 43.3s           11.3%           21       325.50
      3,4,3,0,0,3,3         46.3s            2.4%           16       248.00
      3,4,3,1,1,3,3         43.7s            2.4%           18       279.00

      """
    expect_table(
      "{options} --staff 3 --shifts 3,4,3,0x2,3,3/3,4,3,1x2,3,3 --wage 15.50 --days 500",
      expected,
    )
  })
}

test "a kiosk's lunch break shows in its hours" with scenarios {
  with_tool(() => {
    options = "--customers 15,20,6,15 --service 2m"
    expected = """
      200 days of 4 hours, with 56.0 customers a day

        Staff  Average wait  Waited over 5m  Staff hours
      1,1,0,1      7m 36.2s           28.4%            3

      Staff 1,1,0,1, by the hour
      Hour  Customers  Staff  Average wait  Waited over 5m
         1       15.1      1      1m 07.8s            4.9%
         2       19.7      1      4m 25.2s           16.2%
         3        6.3      0     38m 28.5s           99.5%
         4       14.9      1      5m 14.3s           38.2%

      """
    expect_table("{options} --shifts 1,1,0,1 --by-hour --days 200", expected)
  })
}

test "a day may begin with nobody on the counter" with scenarios {
  with_tool(() => {
    options = "--customers 5,0,10,40 --service 90s"
    expected = """
      33 days of 4 hours, with 57.1 customers a day

           Staff  Average wait  Waited over 5m  Staff hours
           0x3,2     23m 20.0s           45.0%            2
      0,1,0,1000      8m 53.2s           26.3%        1,001
         1,0,0,9      5m 35.6s           17.1%           10

      """
    expect_table("{options} --shifts 0,0,0,2/0,1,0,1000/1,0x2,9 --days 33 --seed 9", expected)
  })
}

test "long orders run through a break" with scenarios {
  with_tool(() => {
    options = "--customers 6,3,0 --service 40m"
    expected = """
      1 day of 3 hours, with 11.0 customers a day

      Staff  Average wait  Waited over 30m  Staff hours
      3,0,2     46m 31.3s            54.5%            5
      3,0,1  1h 19m 06.6s            54.5%            4

      Staff 3,0,2, by the hour
      Hour  Customers  Staff  Average wait  Waited over 30m
         1        9.0      3     37m 49.8s            44.4%
         2        2.0      0  1h 25m 38.0s           100.0%
         3        0.0      2             -                -

      Staff 3,0,1, by the hour
      Hour  Customers  Staff  Average wait  Waited over 30m
         1        9.0      3     52m 13.1s            44.4%
         2        2.0      0  3h 20m 07.5s           100.0%
         3        0.0      1             -                -

      """
    expect_table(
      "{options} --shifts 3,0,2/3,0,1 --too-long 30m --days 1 --seed 4 --by-hour",
      expected,
    )
  })
}

test "orders that take no time wait out a break too" with scenarios {
  with_tool(() => {
    options = "--customers 300,300,300 --service 1s"
    expected = """
      65 days of 3 hours, with 901.2 customers a day

      Staff  Average wait  Waited over 0s  Staff hours
      2,0,2     10m 34.8s           35.2%            4

      Staff 2,0,2, by the hour
      Hour  Customers  Staff  Average wait  Waited over 0s
         1      298.8      2          0.0s            0.1%
         2      303.4      0     31m 22.2s          100.0%
         3      299.0      2          3.5s            4.5%

      """
    expect_table("{options} --shifts 2,0,2 --too-long 0s --days 65 --by-hour", expected)
  })
}

test "the last hours may have no servers if everyone has been started by then" with scenarios {
  with_tool(() => {
    expected = """
      1 day of 5 hours, with 11.0 customers a day

          Staff  Average wait  Waited over 5m  Staff hours
      11,11,0x3          0.0s            0.0%           22

      """
    expect_table("--customers 6,3,0x3 --service 40m --shifts 11,11,0x3 --days 1 --seed 4", expected)
    expect_table("--customers 0 --service 2m --shifts 0 --days 5", "No customers came in 5 days.\n")
  })
}

test "a plan that ends with nobody shows just the café's hours" with scenarios {
  with_tool(() => {
    options = "--customers 30,20,0,0 --service 2m --staff 2"
    expected = """
      70 days of 4 hours, with 50.1 customers a day

        Staff  Average wait  Waited over 5m  Staff hours  Wages a day
            2         23.0s            0.2%            8       112.00
        2x3,0         23.0s            0.2%            6        84.00
      3,2,1,0          8.6s            0.0%            6        84.00

      Staff 2, by the hour
      Hour  Customers  Staff  Average wait  Waited over 5m
         1       30.3      2         27.8s            0.4%
         2       19.8      2         15.6s            0.0%
         3        0.0      2             -               -
         4        0.0      2             -               -

      Staff 2x3,0, by the hour
      Hour  Customers  Staff  Average wait  Waited over 5m
         1       30.3      2         27.8s            0.4%
         2       19.8      2         15.6s            0.0%
         3        0.0      2             -               -
         4        0.0      0             -               -

      Staff 3,2,1,0, by the hour
      Hour  Customers  Staff  Average wait  Waited over 5m
         1       30.3      3          4.7s            0.0%
         2       19.8      2         14.6s            0.0%
         3        0.0      1             -               -
         4        0.0      0             -               -

      """
    expect_table("{options} --shifts 2x3,0/3,2,1,0 --wage 14 --by-hour --days 70", expected)
  })
}

test "a wait of over a day isn't refused if the customer is served" with scenarios {
  with_tool(() => {
    options = "--customers 90,0x23 --service 1h"
    expected = """
      3 days of 24 hours, with 92.3 customers a day

            Staff   Average wait  Waited over 1440m  Staff hours
             1x24  45h 04m 52.9s              74.0%           24
      0x22,1000,0  21h 32m 07.0s               0.0%        1,000

      """
    expect_table("{options} --shifts 1x24/0x22,1000,0 --too-long 24h --days 3", expected)
  })
}

// Refusals

test "a mistake on the command line names its option" with scenarios {
  with_tool(() => {
    expect run_command("") == refusal("--customers is needed")
    expect run_command("{morning} --days 0") == refusal("--days must be 1 to 1000000000")
    expect run_command("{morning} --staff 5") == refusal("--staff was given twice")
    expect run_command("--customers {each("9x25", "9x20,9x5")} --service 1m --staff 1")
      == refusal("--customers can cover at most 24 hours")
    expect run_command("--customers 9 --service 1m --staff 1 --too-long 5")
      == refusal("--too-long takes a time in whole seconds from 0s to 4294967295s, as in 90s or 5m")
  })
}

test "a bad wage names its option" with scenarios {
  with_tool(() => {
    expect run_command("--customers 40,95,80 --service 2m --staff 3 --wage {each("15.505", "-1")}")
      == refusal("--wage takes an amount from 0 to 1000000 with up to two decimals, as in 15.50")
  })
}

test "bad or missing plans name their option" with scenarios {
  with_tool(() => {
    expect run_command("--customers 40,95,80 --service 2m")
      == refusal("--staff or --shifts is needed")
    expect run_command("--customers 40,95,80 --service 2m --shifts 2,4,3/2,4")
      == refusal("--shifts takes plans with just as many hours as --customers")
    expect run_command("--customers 40,0,80 --service 2m --shifts 2,0,{each(1001, -1)}") == refusal(
      "--shifts takes whole numbers from 0 to 1000, with / between plans, as in 2,5,3x6/3x8"
    )
    expect run_command("--customers 40,0,80 --service 2m --staff 0")
      == refusal("--staff takes whole numbers or rising ranges from 1 to 1000, as in 2,3,5 or 1-6")
  })
}

test "a thousands comma is refused where it leaves a number that begins with 0" with scenarios {
  with_tool(() => {
    (options, name) = each(
      ("--customers 900,1,050,800 --service 10s --staff 3", "--customers"),
      ("--customers 1,000 --service 10s --staff 3", "--customers"),
      ("--customers 20,30,40 --service 1m --shifts 2x3/1,000,3", "--shifts"),
      ("--customers 20,30 --service 1m --shifts 2,2,2/1,000", "--shifts"),
    )
    expect run_command("{options} --days 1")
      == refusal("{name} takes no number like 050 or 000: write a thousand as 1000, with no comma")
  })
}

test "minutes and seconds with a colon aren't taken for a weight" with scenarios {
  with_tool(() => {
    expect run_command("--customers 20x8 --service {each("2m:30", "2m:1")} --staff 1 --days 1")
      == refusal(
        "--service takes no weight for just one kind of order: write two and a half minutes as 2m30s"
      )
  })
}

test "a plan that would never serve someone is refused, by name" with scenarios {
  with_tool(() => {
    (options, plan) = each(
      ("--customers 40,40 --staff 3 --shifts 3,3/3,0", "3,0"),
      ("--customers 90,0,0 --shifts 1,0x2", "1,0,0"),
      ("--customers 9x24 --shifts 0x24", "0x24"),
      ("--customers 9 --shifts 0", "0"),
    )
    expect run_command("{options} --service 2m --days 1000000000{each("", " --plain")}")
      == refusal("--shifts {plan} never serves some customers, as its last hour has no servers")
  })
}
