// controlfmt [FILE]
//
// Exits with 0 after printing the tidied copy, with 1 if the control file has mistakes, and with 2
// if the command line is wrong or reading or writing failed.
must not panic

import cli
import io
import system
import ./control
import ./problems { Problem }

// Checks a Debian control file, and prints a copy with its dependency lists tidied.
data Options {
  file: cli.FileOrDash?,  // the control file, or standard input if it's - or left out
}

Options is cli.Cli { file as "FILE" }

fn read_input(file: cli.FileOrDash?) -> List<u8> {
  claim before io.reader_or_stdin(path) { path == file?.path() }
  claim if succeeds {
    any io.Reader.read_all(_, _) returned contents { result == contents }
  }

  reader = io.reader_or_stdin(file?.path())
  reader.read_all()
}

fn problem_line(name: Str, problem: Problem) -> LogLine {
  system.unquoted_line("{name}:{problem.line}: {problem.reason.message()}")
}

fn report_problems(name: Str, problems: [Problem]) {
  // Each mistake gets one line, in order.
  claim Log.line.calls.size == problems.size
  claim every index, call in Log.line.calls { call.args.s == problem_line(name, problems[index]) }

  for problem in problems { Log.line(problem_line(name, problem)) }
}

// Prints the copy or the mistakes, and returns the exit code.
fn respond(name: Str, input: [u8]) -> u8 {
  // Unless writing fails, what's printed is the whole copy and nothing else.
  claim if control.tidy(input) returns tidied {
    if result == 0 {
      io.printed() == tidied.bytes and Log.line never called
    } else {
      result == 2 and io.with_stdout failed _
    }
  }

  // A file that's rejected gets all of its mistakes, and no copy.
  claim if control.tidy(input) fails control.Rejected { problems } {
    result == 1
      and io.printed() == "".bytes
      and report_problems.calls.size == 1
      and report_problems(name, problems) called
  }

  output = control.tidy(input) catch rejected {
    report_problems(name, rejected.problems)
    return 1
  }

  io.with_stdout(add => add(output)) catch e {
    return io.report(2, "controlfmt: the output is incomplete: {e}")
  }

  0
}

fn main() -> u8 {
  // Only a file that was accepted gets a copy, and only one that wasn't gets a list of mistakes.
  claim before io.with_stdout(_) { control.tidy returned _ }
  claim before report_problems(_, _) { not (control.tidy returned _) }
  claim never uses Stdout except [io.with_stdout, cli.read, cli.report]

  // Unless the command line is wrong or asks for help, the input that it names is read.
  claim after cli.read<Options>(_) returned options { read_input(options.file) called }
  claim cli.read called and if read_input failed _ { result == 2 }

  // What was read gets one response, which is all that's printed, and gives the exit code.
  claim after read_input(_) returned input { respond(_, input) returned result }
  claim respond.calls.size <= 1
  claim never uses io.with_stdout except [respond, cli.read, cli.report]

  // No file is ever changed.
  claim never uses files except [files.read]

  options = cli.read<Options>("controlfmt") catch e { return cli.report(e) }
  input = read_input(options.file) catch e { return io.report(2, "controlfmt: {e}") }
  name = if options.file?.file() is some(named) { named.text() } else { "<stdin>" }
  respond(name, input)
}
