// Runs --check, --diff or --write on any number of files. Each stands alone, so whatever goes wrong
// with one, the rest are still handled.
import cli
import diff
import file_changes
import io
import system
import ./control { Style }
import ./names
import ./outcomes { Outcome }
import ./problems
import ./search { Found }

const context_lines = 3

pub type Mode = check | diff | write

fn report_failure(name: Str, reason: system.FsError) -> Outcome {
  Log.line("controlfmt: {io.Error { path: name, reason }}")
  :failed
}

// Returns the copy, or none if the file is tidy. All three options go by this, so that they agree.
fn copy_if_untidy(input: [u8], style: Style) -> Text? {
  claim if control.tidy(input, style) returns tidied {
    succeeds and result == if tidied.bytes == input { none } else { some(tidied) }
  }

  tidied = control.tidy(input, style)
  if tidied.bytes == input { none } else { tidied }
}

// Reads standard input if there's no path.
fn preview(mode: Mode, style: Style, name: Str, path: Path?) -> Outcome {
  claim before io.reader_or_stdin(from) { from == path }
  claim if fails io.Error(_) { io.reader_or_stdin failed _ or io.Reader.read_all failed _ }
  claim if fails { io.printed() == "".bytes }
  claim if fails control.Rejected { problems: passed_on } {
    any io.Reader.read_all(_, _) returned input {
      control.tidy(input, style) fails control.Rejected { problems: found } and passed_on == found
    }
  }

  // A tidy file prints nothing. An untidy one prints its name, or the diff from it to its copy.
  claim if succeeds {
    any io.Reader.read_all(_, _) returned input {
      control.tidy(input, style) returns tidied
        and if tidied.bytes == input {
          result == :fine and io.printed() == "".bytes
        } else if result == :failed {
          io.with_stdout failed _
        } else if mode == :diff {
          result == :untidy
            and io.printed() == names.diff_header(name) + diff.unified(input, tidied, 3)
        } else {
          result == :untidy and io.printed() == names.line(name)
        }
    }
  }

  input = io.reader_or_stdin(path).read_all()
  tidied = copy_if_untidy(input, style) else return :fine
  output = if mode == :diff {
    names.diff_header(name) + diff.unified(input, tidied, context_lines)
  } else {
    names.line(name)
  }

  outcomes.print(output, :untidy, name)
}

fn rewrite(style: Style, name: Str, path: Path) -> Outcome {
  claim before file_changes.snapshot(from, _) { from == path }
  claim file_changes.snapshot.calls.size == 1
  claim if fails { io.printed() == "".bytes }

  // Unless it fails, the file was tidy, or else it has been replaced and its name printed.
  claim if succeeds {
    any file_changes.snapshot(_, _) returned original {
      original.bytes is some(input)
        and control.tidy(input, style) returns tidied
        and if tidied.bytes == input {
          result == :fine and io.printed() == "".bytes
        } else {
          file_changes.Snapshot.replace_if_unchanged returned _
            and ((result == :fine and io.printed() == names.line(name))
              or (result == :failed and io.with_stdout failed _))
        }
    }
  }

  // A file is only refused for its mistakes, or because it couldn't be read or written.
  claim if fails control.Rejected { problems: passed_on } {
    any file_changes.snapshot(_, _) returned original {
      original.bytes is some(input)
        and control.tidy(input, style) fails control.Rejected { problems: found }
        and passed_on == found
    }
  }

  claim if fails io.Error(_) {
    file_changes.snapshot failed _
      or file_changes.Snapshot.replace_if_unchanged failed _
      or any file_changes.snapshot(_, _) returned original { original.bytes is none }
  }

  // A plain save would lose an edit that was made since the file was read.
  original = file_changes.snapshot(path)
  input = original.bytes else fail io.error(path, :missing)
  tidied = copy_if_untidy(input, style) else return :fine
  original.replace_if_unchanged(path, tidied)
  outcomes.print(names.line(name), :fine, name)
}

// Fails if the file has mistakes, or can't be read or written.
fn attempt(mode: Mode, style: Style, found: Found) -> Outcome {
  claim if found.kind is :file(path) {
    if mode == :write {
      rewrite(style, found.name, path) called
    } else {
      preview(mode, style, found.name, path) called
    }
  }

  claim if found.kind is :standard_input { preview(mode, style, found.name, none) called }
  claim if found.kind is :failure(_) | :no_packages { succeeds and result == :failed }
  claim after rewrite(_, _, _) returned outcome { succeeds and result == outcome }
  claim after preview(_, _, _, _) returned outcome { succeeds and result == outcome }
  claim if rewrite failed io.Error(_) or preview failed io.Error(_) { fails io.Error(_) }
  claim if rewrite failed control.Rejected(_) or preview failed control.Rejected(_) {
    fails control.Rejected(_)
  }

  name = found.name[..]
  match found.kind {
    :file(path) => if mode == :write {
      rewrite(style, name, path)
    } else {
      preview(mode, style, name, path)
    }
    :standard_input => preview(mode, style, name, none)  // The command line refuses it for --write.
    :failure(reason) => report_failure(name, reason)
    :no_packages => {
      Log.line("controlfmt: {name}: no debian/control was found in this folder or below it")
      :failed
    }
  }
}

fn handle(mode: Mode, style: Style, found: Found) -> Outcome {
  claim attempt(mode, style, found) called
  claim after attempt(_, _, _) returned outcome { result == outcome }
  claim if attempt failed io.Error(_) { result == :failed }
  claim after attempt(_, _, _) failed control.Rejected { problems: all } {
    result == :mistakes and problems.report(found.name, all) called
  }

  attempt(mode, style, found) catch e {
    match e {
      io.Error(error) => report_failure(found.name, error.reason)
      control.Rejected(rejected) => {
        problems.report(found.name, rejected.problems)
        :mistakes
      }
    }
  }
}

pub fn run(mode: Mode, style: Style, paths: [cli.FileOrDash]) -> Outcome {
  // Everything that's found is handled, whatever became of the rest.
  claim any search.find_all(given) returned all {
    given == paths
      and handle.calls.size == all.size
      and every found in all { handle(mode, style, found) called }
  }

  claim result
    == if handle returned :failed {
      Outcome.failed
    } else if handle returned :mistakes {
      Outcome.mistakes
    } else if handle returned :untidy {
      Outcome.untidy
    } else {
      Outcome.fine
    }

  var worst = Outcome.fine
  to_handle = search.find_all(paths)
  for index, found in to_handle {
    invariant handle.calls.size == index
    invariant every done in to_handle[..index] { handle(mode, style, done) called }

    worst = outcomes.worse_of(worst, handle(mode, style, found))
  }

  worst
}
