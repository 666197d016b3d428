// These tests run the real main on a simulated machine.
import server/scenarios { CommandResult, run_command }

fn with_tool(scene: fn()) { scenarios.run(main, autostart: false, scene) }

const morning = "--customers 40,95,80,45 --service 1m:5,2m30s:4,5m:1 --staff 2-4 --too-long 3m"

// If this table changes, then so has what every saved seed gives.
test "a seed always gives the same table" with scenarios {
  with_tool(() => {
    expected = """
      37 days of 4 hours, with 262.9 customers a day

      Staff  Average wait  Waited over 3m
          2     31m 43.8s           84.3%
          3      4m 32.1s           43.4%
          4         39.9s            7.3%

      """
    expect run_command("{morning} --days 37 --seed 7") == CommandResult { stdout: expected }
    expect run_command("{morning} --days 37 --seed 7 --plain") == CommandResult { stdout: expected }
  })
}

test "a café that nobody visits has no waits to show" with scenarios {
  with_tool(() => {
    expect run_command(
      "--customers 0x3 --service 1m --staff 1 --days 5{each("", " --by-hour --wage 9")}"
    ) == CommandResult { stdout: "No customers came in 5 days.\n" }
  })
}

fn refusal(message: Str) -> CommandResult {
  CommandResult { exit_code: 2, stderr: "cafe-waits: {message} (see --help)\n" }
}

test "a mistake on the command line names its option" with scenarios {
  with_tool(() => {
    expect run_command("") == refusal("--customers is needed")
    expect run_command("{morning} --days 0") == refusal("--days must be 1 to 1000000000")
    expect run_command("{morning} --staff 5") == refusal("--staff was given twice")
    expect run_command("--customers 9x25 --service 1m --staff 1")
      == refusal("--customers can cover at most 24 hours")
    expect run_command("--customers 9 --service 1m --staff 1 --too-long 5")
      == refusal("--too-long takes a time in whole seconds from 0s to 4294967295s, as in 90s or 5m")
  })
}

test "a bad wage names its option" with scenarios {
  with_tool(() => {
    expect run_command("--customers 40,95,80 --service 2m --staff 3 --wage {each("15.505", "-1")}")
      == refusal("--wage takes an amount from 0 to 1000000 with up to two decimals, as in 15.50")
  })
}

fn expect_table(options: Str, expected: Str) {
  expect run_command(options) == CommandResult { stdout: expected }
  expect run_command("{options} --plain") == CommandResult { stdout: expected }
}

const sample = "--customers 40,95,80,45,40,60,55,35,30,20 --service 1m:5,2m30s:4,5m:1"

test "by the hour, the rush shows" with scenarios {
  with_tool(() => {
    expected = """
      2,000 days of 10 hours, with 499.7 customers a day

      Staff  Average wait  Waited over 5m
          3      2m 13.4s           16.0%

      Staff 3, by the hour
      Hour  Customers  Staff  Average wait  Waited over 5m
         1       40.0      3         10.4s            0.1%
         2       94.6      3      4m 37.9s           37.0%
         3       80.0      3      6m 26.4s           48.5%
         4       45.0      3      1m 24.0s            9.3%
         5       39.8      3         11.2s            0.2%
         6       59.8      3         41.3s            1.9%
         7       55.1      3         33.4s            1.3%
         8       35.1      3          9.5s            0.2%
         9       30.2      3          4.8s           <0.1%
        10       20.0      3          1.5s           <0.1%

      """
    expect_table("{sample} --staff 3 --by-hour --days 2000", expected)
  })
}

test "shift plans follow the all-day ones, with their staff hours and wages" with scenarios {
  with_tool(() => {
    options = "{sample} --staff 3,4 --shifts 2,5,4,3x4,2x3/3,5,5,3,3,4,3,3,2,2 --wage 15.5"
    expected = """
      2,000 days of 10 hours, with 499.7 customers a day

                    Staff  Average wait  Waited over 5m  Staff hours  Wages a day
                        3      2m 13.4s           16.0%           30       465.00
                        4         19.0s            0.8%           40       620.00
            2,5,4,3x4,2x3         31.2s            1.5%           29       449.50
      3,5,5,3,3,4,3,3,2,2         14.9s            0.3%           33       511.50

      """
    expect_table("{options} --days 2000", expected)
  })
}

test "customers belong to the hour in which they came, whenever they're served" with scenarios {
  with_tool(() => {
    options = "--customers 6,3,0 --service 40m --shifts 3,1,2/3,1,1/1,3,3"
    expected = """
      1 day of 3 hours, with 11.0 customers a day

      Staff  Average wait  Waited over 30m  Staff hours
      3,1,2     29m 34.4s            36.4%            6
      3,1,1     51m 14.8s            36.4%            5
      1,3,3     29m 40.8s            63.6%            7

      Staff 3,1,2, by the hour
      Hour  Customers  Staff  Average wait  Waited over 30m
         1        9.0      3     22m 47.4s            22.2%
         2        2.0      1  1h 00m 05.5s           100.0%
         3        0.0      2             -                -

      Staff 3,1,1, by the hour
      Hour  Customers  Staff  Average wait  Waited over 30m
         1        9.0      3     29m 30.9s            22.2%
         2        2.0      1  2h 29m 02.5s           100.0%
         3        0.0      1             -                -

      Staff 1,3,3, by the hour
      Hour  Customers  Staff  Average wait  Waited over 30m
         1        9.0      1     29m 46.6s            66.7%
         2        2.0      3     29m 15.0s            50.0%
         3        0.0      3             -                -

      """
    expect_table("{options} --too-long 30m --days 1 --seed 4 --by-hour", expected)
  })
}

test "a line is carried through an hour that nobody comes in" with scenarios {
  with_tool(() => {
    options = "--customers 70,0,30,90 --service 2m --shifts 1,1,4,1/1x3,6/4,1x2,2/4,1,4,2"
    expected = """
      100 days of 4 hours, with 192.9 customers a day

        Staff  Average wait  Waited over 5m  Staff hours
      1,1,4,1     43m 44.6s           80.0%            7
        1x3,6     18m 09.0s           48.3%            9
      4,1,1,2     10m 26.4s           50.6%            8
      4,1,4,2      7m 42.3s           38.9%           11

      """
    expect_table("{options} --days 100 --seed 7", expected)
  })
}

test "a shift plan is shown the same however it was typed" with scenarios {
  with_tool(() => {
    options = "--customers 50x3 --service 90s --shifts 2,2x2/1000x3 --staff 2 --wage 1234.05"
    expected = """
      33 days of 3 hours, with 151.5 customers a day

       Staff  Average wait  Waited over 5m  Staff hours   Wages a day
           2         41.4s            1.4%            6      7,404.30
         2x3         41.4s            1.4%            6      7,404.30
      1000x3          0.0s            0.0%        3,000  3,702,150.00

      """
    expect_table("{options} --days 33", expected)
  })
}

test "bad or missing plans name their option" with scenarios {
  with_tool(() => {
    expect run_command("--customers 40,95,80 --service 2m")
      == refusal("--staff or --shifts is needed")
    expect run_command("--customers 40,95,80 --service 2m --shifts 2,4,3/2,4")
      == refusal("--shifts takes plans with just as many hours as --customers")
    expect run_command("--customers 40,0,80 --service 2m --shifts 2,0,3") == refusal(
      "--shifts takes whole numbers from 1 to 1000, with / between plans, as in 2,5,3x6/3x8"
    )
  })
}
