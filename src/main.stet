import cli
import io
import system
import ./advice
import ./chart
import ./job
import ./picks
import ./picture
import ./plans
import ./report
import ./sheet
import ./units { Percent }

// Maps the deepest chatter-free cut at each spindle speed, and lists the most productive settings.
data Options {
  job: cli.File,  // a JSON file with the cutter, modes, material, cut, spindle and any stock
  margin: Percent = 20,  // how far to stay below the lobes
  tolerance: Percent = 2,  // how far each natural frequency may be off
  top: picks.Count = 5,  // the most speeds to list, and the most plans
  csv: cli.File?,  // save the limits at every speed
  svg: cli.File?,  // save the map as a picture
}

Options is cli.Cli {
  job as "JOB"
  margin as "--margin PERCENT"
  tolerance as "--tolerance PERCENT"
  top as "--top N"
  csv as "--csv FILE"
  svg as "--svg FILE"
}

type Failure = bad_input(Text) | write_failed(Text)

fn read_job(file: cli.File) -> job.Job {
  source = io.read(file.path()) catch e { fail Failure.bad_input("{e}") }
  job.parse(source) catch e { fail Failure.bad_input("{file.text()}: {e}") }
}

fn refuse_overwriting(output: cli.File?, kept: cli.File?, what: Str) {
  (some(file), some(other)) = (output, kept) else return
  is_same = io.is_same_file(file.path(), other.path()) catch e { fail Failure.write_failed("{e}") }
  if is_same {
    fail Failure.bad_input("{file.text()} would overwrite {what}")
  }
}

fn save(file: cli.File, text: Str) {
  io.save_or_print(file.path(), add => add(text)) catch e { fail Failure.write_failed("{e}") }
}

fn print_paragraphs(paragraphs: [List<Text>]) {
  Console.print(
    paragraphs.filter(lines => not lines.is_empty()).map(lines => lines.join("\n")).join("\n\n")
  )
}

fn run(options: Options) {
  // Each map is worked out for the job that was read, with the allowances that were asked for. A
  // plan's differs only in its cut.
  claim before advice.solve(solved, tolerance) {
    tolerance == options.tolerance
      and last read_job(_) returned read
      and identical(solved, job.Job { ..read, cut: solved.cut })
  }

  claim before advice.rows(mapped, solution, margin) {
    margin == options.margin
      and last advice.solve(solved, _) returned found
      and identical(mapped, solved)
      and identical(solution, found)
  }

  claim before report.describe_allowances(margin, tolerance) {
    margin == options.margin and tolerance == options.tolerance
  }

  // Each output is given the whole map of the job's own cut, or the picks from it.
  claim before picks.best(_, _) {
    last read_job(_) returned read
      and last advice.rows(mapped, _, _) returned _
      and identical(mapped, read)
  }

  claim before picks.best(rows, top) {
    last advice.rows returned all and rows == all and top == options.top
  }

  claim before sheet.text(rows) { last picks.best(all, _) returned _ and rows == all }
  claim before report.list_unknown(rows) { last picks.best(all, _) returned _ and rows == all }
  claim before report.list_picks(_, shown) { last picks.best returned best and shown == best }
  claim before chart.draw(rows, shown) {
    last picks.best(all, _) returned best and rows == all and shown == best
  }

  claim before picture.svg(_, rows, shown, _) {
    last picks.best(all, _) returned best and rows == all and shown == best
  }

  // The report and the picture are both given that job's heading, with any warning in it.
  claim before report.heading(described, _, _) {
    last read_job(_) returned read and identical(described, read)
  }

  claim before picture.svg(shown, _, _, _) { last report.heading returned lines and shown == lines }
  claim before print_paragraphs(shown) {
    last report.heading returned lines and shown.size > 0 and shown[0] == lines
  }

  // They're both given the plans for that job, with the options that were asked for.
  claim before plans.best(stocked, margin, tolerance, top) {
    (margin, tolerance, top) == (options.margin, options.tolerance, options.top)
      and last read_job(_) returned read
      and identical(stocked, read)
  }

  claim before report.list_plans(_, shown) { last plans.best returned best and shown == best }
  claim before report.describe_first_plan(_, shown) {
    last plans.best returned best and shown == best
  }

  claim before picture.svg(_, _, _, shown) {
    last report.describe_first_plan returned lines and shown == lines
  }

  claim before print_paragraphs(shown) {
    last report.list_plans returned lines and shown.size > 0 and shown[shown.size - 1] == lines
  }

  entered = read_job(options.job)
  refuse_overwriting(options.csv, options.job, "the job")
  refuse_overwriting(options.svg, options.job, "the job")
  refuse_overwriting(options.svg, options.csv, "the CSV")

  planned = plans.best(entered, options.margin, options.tolerance, options.top)
  rows = advice.rows(entered, advice.solve(entered, options.tolerance), options.margin)
  picked = picks.best(rows, options.top)
  heading = report.heading(entered, options.margin, options.tolerance)
  footer = report.describe_first_plan(entered, planned)

  // Two new names can't be compared until one of the files is there, so they're checked again.
  if options.csv is some(file) { save(file, sheet.text(rows)) }
  refuse_overwriting(options.svg, options.csv, "the CSV")
  if options.svg is some(file) { save(file, picture.svg(heading, rows, picked, footer)) }

  print_paragraphs([
    heading,
    chart.draw(rows, picked),
    report.list_picks(entered, picked),
    report.list_unknown(rows),
    report.list_plans(entered, planned),
  ])
}

fn report_error(exit_code: u8, message: Str) -> u8 {
  io.report(exit_code, "chatter-map: {system.unquoted_line(message)}")
}

fn main() -> u8 {
  options = cli.read<Options>("chatter-map") catch e { return cli.report(e) }
  run(options) catch failure {
    return match failure {
      :bad_input(message) => report_error(2, message)
      :write_failed(message) => report_error(3, message)
    }
  }

  0
}
