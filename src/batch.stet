// Runs --check, --diff or --write on any number of files. Each stands alone, so whatever goes wrong
// with one, the rest are still handled.
import cli
import diff
import file_changes
import io
import system
import ./control
import ./names
import ./problems
import ./search { Found }

const context_lines = 3

pub type Mode = check | diff | write

// How handling a file ended. A run exits with the code of the last of these that any file had.
table Outcome | exit_code: u8 {
  fine        | 0
  untidy      | 3
  mistakes    | 1
  failed      | 2
}

fn worse_of(a: Outcome, b: Outcome) -> Outcome {
  if Int(a) >= Int(b) { a } else { b }
}

fn report_failure(name: Str, reason: system.FsError) -> Outcome {
  Log.line("controlfmt: {io.Error { path: name, reason }}")
  :failed
}

// Returns the copy, or none if the file is tidy. All three options go by this, so that they agree.
fn copy_if_untidy(input: [u8]) -> Text? {
  tidied = control.tidy(input)
  if tidied.bytes == input { none } else { tidied }
}

// Prints what there is to say about a file, and returns `outcome` unless that fails.
fn print(name: Str, output: [u8], outcome: Outcome) -> Outcome {
  io.with_stdout(add => add(output)) catch e {
    Log.line("controlfmt: the output is incomplete, at {name}: {e}")
    return :failed
  }

  outcome
}

// Reads standard input if there's no path.
fn preview(mode: Mode, name: Str, path: Path?) -> Outcome {
  input = io.reader_or_stdin(path).read_all()
  tidied = copy_if_untidy(input) else return :fine
  output = if mode == :diff {
    names.diff_header(name) + diff.unified(input, tidied, context_lines)
  } else {
    names.line(name)
  }

  print(name, output, :untidy)
}

fn rewrite(name: Str, path: Path) -> Outcome {
  // A plain save would lose an edit that was made since the file was read.
  original = file_changes.snapshot(path)
  input = original.bytes else fail io.error(path, :missing)
  tidied = copy_if_untidy(input) else return :fine
  original.replace_if_unchanged(path, tidied)
  print(name, names.line(name), :fine)
}

fn attempt(mode: Mode, found: Found) -> Outcome {
  name = found.name[..]
  match found.kind {
    :file(path) => if mode == :write { rewrite(name, path) } else { preview(mode, name, path) }
    :standard_input => preview(mode, name, none)  // The command line refuses it for --write.
    :failure(reason) => report_failure(name, reason)
    :no_packages => {
      Log.line("controlfmt: {name}: no debian/control was found in this folder or below it")
      :failed
    }
  }
}

fn handle(mode: Mode, found: Found) -> Outcome {
  attempt(mode, found) catch e {
    match e {
      io.Error(error) => report_failure(found.name, error.reason)
      control.Rejected(rejected) => {
        problems.report(found.name, rejected.problems)
        :mistakes
      }
    }
  }
}

// Returns the exit code.
pub fn run(mode: Mode, paths: [cli.FileOrDash]) -> u8 {
  var worst = Outcome.fine
  for found in search.find_all(paths) { worst = worse_of(worst, handle(mode, found)) }
  worst.exit_code
}
