// Runs --check, --diff or --write on any number of files. Each stands alone, so whatever goes wrong
// with one, the rest are still handled.
import cli
import diff
import file_changes
import io
import system
import ./control
import ./names
import ./problems
import ./search { Found }

const context_lines = 3

pub type Mode = check | diff | write

// How handling a file ended. A run exits with the code of the last of these that any file had.
table Outcome | exit_code: u8 {
  fine        | 0
  untidy      | 3
  mistakes    | 1
  failed      | 2
}

fn worse_of(a: Outcome, b: Outcome) -> Outcome {
  if Int(a) >= Int(b) { a } else { b }
}

fn report_failure(name: Str, reason: system.FsError) -> Outcome {
  Log.line("controlfmt: {io.Error { path: name, reason }}")
  :failed
}

// Returns the copy, or none if the file is tidy. All three options go by this, so that they agree.
fn copy_if_untidy(input: [u8]) -> Text? {
  tidied = control.tidy(input)
  if tidied.bytes == input { none } else { tidied }
}

// Prints what there is to say about a file, and returns `outcome` unless that fails.
fn print(name: Str, output: [u8], outcome: Outcome) -> Outcome {
  io.with_stdout(add => add(output)) catch e {
    Log.line("controlfmt: the output is incomplete, at {name}: {e}")
    return :failed
  }

  outcome
}

// Reads standard input if there's no path.
fn preview(name: Str, path: Path?, shows_diff: Bool) -> Outcome {
  input = io.reader_or_stdin(path).read_all()
  tidied = copy_if_untidy(input) else return :fine
  output = if shows_diff {
    names.diff_header(name) + diff.unified(input, tidied, context_lines)
  } else {
    names.line(name)
  }

  print(name, output, :untidy)
}

fn rewrite(name: Str, path: Path) -> Outcome {
  // A plain save would lose an edit that was made since the file was read.
  original = file_changes.snapshot(path)
  input = original.bytes else fail io.error(path, :missing)
  tidied = copy_if_untidy(input) else return :fine
  original.replace_if_unchanged(path, tidied)
  print(name, names.line(name), :fine)
}

fn handle(mode: Mode, name: Str, path: Path?) -> Outcome {
  {
    match mode {
      :check => preview(name, path, shows_diff: false)
      :diff => preview(name, path, shows_diff: true)

      // The command line refuses standard input before it gets here.
      :write => rewrite(name, path else fail io.Error { path: name, reason: :not_file })
    }
  } catch e {
    match e {
      io.Error(error) => report_failure(name, error.reason)
      control.Rejected(rejected) => {
        problems.report(name, rejected.problems)
        :mistakes
      }
    }
  }
}

fn handle_found(mode: Mode, found: Found) -> Outcome {
  match found.kind {
    :file(path) => handle(mode, found.name, path)
    :failure(reason) => report_failure(found.name, reason)
    :no_packages => {
      Log.line("controlfmt: {found.name}: no debian/control was found in this folder or below it")
      :failed
    }
  }
}

// Returns the exit code.
pub fn run(mode: Mode, paths: [cli.FileOrDash]) -> u8 {
  if paths.is_empty() { return handle(mode, names.standard_input, none).exit_code }

  var worst = Outcome.fine, seen = Set<Text>(), has_read_stdin = false
  for given in paths {
    file = given.file() else {
      if not has_read_stdin {
        worst = worse_of(worst, handle(mode, names.standard_input, none))
      }

      has_read_stdin = true
      continue
    }

    for found in search.expand(names.of_path(file.text()), file.path()) {
      if seen.has(found.name) { continue }
      seen.add(found.name)
      worst = worse_of(worst, handle_found(mode, found))
    }
  }

  worst.exit_code
}
