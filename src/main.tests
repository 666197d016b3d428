// These tests run the real main on a simulated machine.
import server/scenarios { CommandResult, run_command }

fn with_tool(scene: fn()) { scenarios.run(main, autostart: false, scene) }

const morning = "--customers 40,95,80,45 --service 1m:5,2m30s:4,5m:1 --staff 2-4 --too-long 3m"

// If this table changes, then so has what every saved seed gives.
test "a seed always gives the same table" with scenarios {
  with_tool(() => {
    expected = """
      37 days of 4 hours, with 262.9 customers a day

      Staff  Average wait  Waited over 3m
          2     31m 43.8s           84.3%
          3      4m 32.1s           43.4%
          4         39.9s            7.3%

      """
    expect run_command("{morning} --days 37 --seed 7") == CommandResult { stdout: expected }
    expect run_command("{morning} --days 37 --seed 7 --plain") == CommandResult { stdout: expected }
  })
}

test "a café that nobody visits has no waits to show" with scenarios {
  with_tool(() => {
    expect run_command(
      "--customers 0x3 --service 1m --staff 1 --days 5{each("", " --by-hour --wage 9")}"
    ) == CommandResult { stdout: "No customers came in 5 days.\n" }
  })
}

fn refusal(message: Str) -> CommandResult {
  CommandResult { exit_code: 2, stderr: "cafe-waits: {message} (see --help)\n" }
}

test "a mistake on the command line names its option" with scenarios {
  with_tool(() => {
    expect run_command("") == refusal("--customers is needed")
    expect run_command("{morning} --days 0") == refusal("--days must be 1 to 1000000000")
    expect run_command("{morning} --staff 5") == refusal("--staff was given twice")
    expect run_command("--customers 9x25 --service 1m --staff 1")
      == refusal("--customers can cover at most 24 hours")
    expect run_command("--customers 9 --service 1m --staff 1 --too-long 5")
      == refusal("--too-long takes a time in whole seconds from 0s to 4294967295s, as in 90s or 5m")
  })
}

test "a bad wage names its option" with scenarios {
  with_tool(() => {
    expect run_command("--customers 40,95,80 --service 2m --staff 3 --wage {each("15.505", "-1")}")
      == refusal("--wage takes an amount from 0 to 1000000 with up to two decimals, as in 15.50")
  })
}

const sample = "--customers 40,95,80,45,40,60,55,35,30,20 --service 1m:5,2m30s:4,5m:1"

test "by the hour, the rush shows" with scenarios {
  with_tool(() => {
    expected = """
      2,000 days of 10 hours, with 499.7 customers a day

      Staff  Average wait  Waited over 5m
          3      2m 13.4s           16.0%

      Staff 3, by the hour
      Hour  Customers  Staff  Average wait  Waited over 5m
         1       40.0      3         10.4s            0.1%
         2       94.6      3      4m 37.9s           37.0%
         3       80.0      3      6m 26.4s           48.5%
         4       45.0      3      1m 24.0s            9.3%
         5       39.8      3         11.2s            0.2%
         6       59.8      3         41.3s            1.9%
         7       55.1      3         33.4s            1.3%
         8       35.1      3          9.5s            0.2%
         9       30.2      3          4.8s           <0.1%
        10       20.0      3          1.5s           <0.1%

      """
    expect run_command("{sample} --staff 3 --by-hour --days 2000")
      == CommandResult { stdout: expected }
  })
}
