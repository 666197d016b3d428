// cafe-waits --customers LIST --service LIST [--staff LIST] [--shifts PLANS]
//
// Exits with 2 for a mistake on the command line, and with 1 if the table couldn't be written.
import cli
import io
import system
import ./options { Options }
import ./planner
import ./report
import ./unserved

fn main() -> u8 {
  given = cli.read<Options>("cafe-waits", reject_repeats: true) catch e { return cli.report(e) }
  (study, extras) = (given.study(), given.extras()) catch mistake {
    return cli.report(cli.invalid("cafe-waits", mistake.message))
  }

  if unserved.find_plan(study, given.plain) is some(plan) {
    message = system.unquoted_line(report.unserved_message(plan))
    return cli.report(cli.invalid("cafe-waits", message))
  }

  results = planner.play(study, given.plain)
  text = report.text(study, results, extras)
  io.with_stdout(add => add(text)) catch e {
    return io.report(1, "cafe-waits: output was lost: {e}")
  }

  0
}
