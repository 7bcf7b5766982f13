import cli
import io
import system
import ./job
import ./report

// Maps the deepest chatter-free cut at each spindle speed, and lists the most productive settings.
data Options {
  job: cli.File,  // a JSON file with the cutter, modes, material, cut and spindle
}

Options is cli.Cli { job as "JOB" }

type Failure = bad_input(Text) | write_failed(Text)

fn read_job(file: cli.File) -> job.Job {
  source = io.read(file.path()) catch e { fail Failure.bad_input("{e}") }
  job.parse(source) catch e { fail Failure.bad_input("{file.text()}: {e}") }
}

fn run(options: Options) {
  for line in report.describe_job(read_job(options.job)) { Console.print(line) }
}

fn report_error(exit_code: u8, message: Str) -> u8 {
  io.report(exit_code, "chatter-map: {system.unquoted_line(message)}")
}

fn main() -> u8 {
  options = cli.read<Options>("chatter-map") catch e { return cli.report(e) }
  run(options) catch failure {
    return match failure {
      :bad_input(message) => report_error(2, message)
      :write_failed(message) => report_error(3, message)
    }
  }

  0
}
