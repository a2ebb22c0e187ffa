// controlfmt [FILE]
//
// Exits with 0 after printing the tidied copy, with 1 if the control file has mistakes, and with 2
// if the command line is wrong or reading or writing failed.
must not panic

import cli
import io
import system
import ./control

// Checks a Debian control file, and prints a copy with its dependency lists tidied.
data Options {
  file: cli.FileOrDash?,  // the control file, or standard input if it's - or left out
}

Options is cli.Cli { file as "FILE" }

fn read_input(file: cli.FileOrDash?) -> List<u8> {
  reader = io.reader_or_stdin(file?.path())
  reader.read_all()
}

fn report_problems(file: cli.FileOrDash?, rejected: control.Rejected) {
  name = if file?.file() is some(named) { named.text() } else { "<stdin>" }
  for problem in rejected.problems {
    Log.line(system.unquoted_line("{name}:{problem.line}: {problem.reason.message()}"))
  }
}

fn main() -> u8 {
  // Only a file that was accepted gets a copy, and only one that wasn't gets a list of mistakes.
  claim before io.with_stdout(_) { control.tidy returned _ }
  claim before report_problems(_, _) { not (control.tidy returned _) }
  claim never uses Stdout except [io.with_stdout, cli.read, cli.report]

  options = cli.read<Options>("controlfmt") catch e { return cli.report(e) }
  input = read_input(options.file) catch e { return io.report(2, "controlfmt: {e}") }
  output = control.tidy(input) catch rejected {
    report_problems(options.file, rejected)
    return 1
  }

  io.with_stdout(add => add(output)) catch e {
    return io.report(2, "controlfmt: the output is incomplete: {e}")
  }

  0
}
