// reassess FILE [--today DATE]
//
// Reads a family's situation from a JSON file, and prints the library's advice.
import cli
import io
import json
import system
import time { Date }
import zone
import ./reassess { reassess }
import ./report
import ./situation { Situation }

// Refits paid and booked support services into a revised funding plan.
data Options {
  file: cli.File,  // the plans, invoices, sessions, providers and priorities, as JSON
  today: Date?,    // the day to advise for, as in 2027-01-06 (default: today's date here)
}

Options is cli.Cli { file as "FILE", today as "--today DATE" }

fn local_date() -> Date { zone.local(system.time_zone()).to_local(Clock.now()).date }

fn report_error(exit_code: u8, message: Str) -> u8 {
  io.report(exit_code, "reassess: {system.unquoted_line(message)}")
}

fn main() -> u8 {
  options = cli.read<Options>("reassess") catch e { return cli.report(e) }
  today = options.today else (local_date() catch e { return report_error(2, "{e}; use --today") })
  input = io.read(options.file.path()) catch e { return report_error(2, "{e}") }

  // Unknown fields are refused, or a misspelled "essential" could get a session canceled.
  situation = json.decode_strict<Situation>(input) catch e { return report_error(1, "{e}") }
  answer = reassess(situation, today) catch problem { return report_error(1, "{problem}") }
  io.write_stdout(report.text(situation, answer, today)) catch e {
    return report_error(3, "the output is incomplete: {e}")
  }

  0
}
