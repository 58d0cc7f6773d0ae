// The command that drives the library.
import cli
import io
import json
import system
import /cost_allocation { Company, Method, allocate, compare, schedule }
import ./report
import ./schedule_report

const exit_refused = 1
const exit_unreadable = 2
const exit_output_lost = 3

// Allocates support departments' costs to business units, from a company's figures in JSON.
data Options {
  file: cli.FileOrDash,  // the figures, or - for standard input
  method: Method?,       // use just this method, instead of comparing the two
  is_schedule: Bool,     // print that method's rates and charges instead of the report
  is_json: Bool,         // print JSON instead of a table
}

Options is cli.Cli {
  file as "FILE", method as "--method", is_schedule as "--schedule", is_json as "--json"
}

fn output_for(input: [u8], options: Options) -> Text {
  given = json.decode_strict<Company>(input)
  if options.method is some(method) {
    if options.is_schedule {
      scheduled = schedule(given, method)
      return if options.is_json {
        "{json.encode(scheduled)}\n"
      } else {
        schedule_report.of_schedule(scheduled)
      }
    }

    allocated = allocate(given, method)
    if options.is_json {
      "{json.encode(allocated)}\n"
    } else {
      report.of_allocation(allocated, method)
    }
  } else {
    compared = compare(given)
    if options.is_json { "{json.encode(compared)}\n" } else { report.of_comparison(compared) }
  }
}

fn report_error(exit_code: u8, message: Str) -> u8 {
  io.report(exit_code, "allocate: {system.unquoted_line(message)}")
}

fn main() -> u8 {
  options = cli.read<Options>("allocate") catch e { return cli.report(e) }
  if options.is_schedule and options.method is none {
    return cli.report(cli.invalid("allocate", "--schedule needs --method"))
  }

  input = io.reader_or_stdin(options.file.path()).read_all() catch e {
    return report_error(exit_unreadable, "{e}")
  }

  output = output_for(input, options) catch e {
    // A JSON error's usual text is meant for a log, and hides the measure and the department.
    message = match e {
      json.Error(problem) => problem.public_message()
      else => "{e}"
    }

    return report_error(exit_refused, message)
  }

  io.write_stdout(output) catch e {
    return report_error(exit_output_lost, "output was lost: {e}")
  }

  0
}
