// Runs --check or --diff on any number of files. Each stands alone, so whatever goes wrong with
// one, the rest are still handled.
import cli
import diff
import io
import system
import ./control
import ./names
import ./problems
import ./search { Found }

const context_lines = 3

pub type Mode = check | diff

// How handling a file ended. A run exits with the code of the last of these that any file had.
table Outcome | exit_code: u8 {
  fine        | 0
  untidy      | 3
  mistakes    | 1
  failed      | 2
}

fn worse_of(a: Outcome, b: Outcome) -> Outcome {
  if Int(a) >= Int(b) { a } else { b }
}

fn report_failure(name: Str, reason: system.FsError) -> Outcome {
  Log.line("controlfmt: {io.Error { path: name, reason }}")
  :failed
}

fn preview(mode: Mode, name: Str, input: [u8]) -> Outcome {
  tidied = control.tidy(input) catch rejected {
    problems.report(name, rejected.problems)
    return :mistakes
  }

  if tidied.bytes == input { return :fine }

  output = match mode {
    :check => names.line(name)
    :diff => names.diff_header(name) + diff.unified(input, tidied, context_lines)
  }

  io.with_stdout(add => add(output)) catch e {
    Log.line("controlfmt: the output is incomplete, at {name}: {e}")
    return :failed
  }

  :untidy
}

// Reads standard input if there's no path.
fn handle(mode: Mode, name: Str, path: Path?) -> Outcome {
  input = io.reader_or_stdin(path).read_all() catch e { return report_failure(name, e.reason) }
  preview(mode, name, input)
}

fn handle_found(mode: Mode, found: Found) -> Outcome {
  match found.kind {
    :file(path) => handle(mode, found.name, path)
    :failure(reason) => report_failure(found.name, reason)
    :no_packages => {
      Log.line("controlfmt: {found.name}: no debian/control was found in this folder or below it")
      :failed
    }
  }
}

// Returns the exit code.
pub fn run(mode: Mode, paths: [cli.FileOrDash]) -> u8 {
  if paths.is_empty() { return handle(mode, names.standard_input, none).exit_code }

  var worst = Outcome.fine, seen = Set<Text>(), has_read_stdin = false
  for given in paths {
    file = given.file() else {
      if not has_read_stdin {
        worst = worse_of(worst, handle(mode, names.standard_input, none))
      }

      has_read_stdin = true
      continue
    }

    for found in search.expand(names.of_path(file.text()), file.path()) {
      if seen.has(found.name) { continue }
      seen.add(found.name)
      worst = worse_of(worst, handle_found(mode, found))
    }
  }

  worst.exit_code
}
