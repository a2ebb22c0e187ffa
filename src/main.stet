// controlfmt [--tall] [FILE]
// controlfmt [--tall] --check|--diff [FILE...]
// controlfmt [--tall] --write FILE...
must not panic

import cli
import file_changes
import io
import ./batch
import ./control { Style }
import ./names
import ./outcomes { Outcome }
import ./problems

// Checks a Debian control file, and prints a copy with its dependency lists tidied.
//
// With no option, or just --tall, it takes one file at most, and no folder. With none, or -, it
// reads standard input. With one of --check, --diff and --write it takes any number of files and
// folders, in order. A file is untidy if it's accepted and its copy differs in any byte. A tidy one
// prints nothing.
//
// With --tall, a list's name stands alone, and each group follows on its own line and ends in a
// comma. --check, --diff and --write then go by that copy. dpkg-deb refuses such a list, so --tall
// makes no difference to a binary package's control file (one whose first stanza has a Package), to
// a list such as XB-Depends, or to one that a field quotes, as by ${S:Build-Depends}.
//
// Paths:
// - A folder that has a debian/control stands for that file alone. Any other stands for what its
//   subfolders do, in byte order. The search skips names that begin with a dot, and follows no
//   symbolic link. A folder that you name and that yields no file is a failure.
// - A file is named by the path as given and what was found below it, with no leading ./
// - A file that comes up again is handled only the first time.
// - With no path, or -, --check and --diff read standard input, named <stdin>. --write refuses
//   that.
// - A file with mistakes, or that can't be read or written, gets messages on standard error, as
//   does a folder that can't be searched. The rest are still handled.
//
// Only --write changes a file. It then holds its old bytes or its whole copy, even if the disk
// fills or the run is killed, and keeps its permissions. A tidy file isn't written. A symbolic link
// that you name is followed, and stays a link. A run that ends by itself leaves no other file
// behind.
//
// Exit code: 2 for a wrong command line or a failure, else 1 if a file has mistakes, else 3 if
// --check or --diff found an untidy file, else 0.
//
// In CI, this fails unless every package below the current folder is tidy: controlfmt --check .
//
data Options {
  files: List<cli.FileOrDash>,  // a control file, or any files and folders to check, diff or write
  check: Bool,                  // print the name of each untidy file
  diff: Bool,                   // print a unified diff for each untidy file, for patch -p1
  write: Bool,                  // replace each untidy file with its copy, and print its name
  tall: Bool,                   // give each dependency a line of its own, ending in a comma
}
  where [check, diff, write].count(is_given => is_given) <= 1,
    "only one of --check, --diff and --write may be given",
    check or diff or write or files.size <= 1, "too many arguments for [FILE]: expected at most 1",
    not write or (files.size > 0 and files.all(file => file.file() is not none)),
    "--write needs a file or a folder, and can't take standard input"

Options is cli.Cli { files as "FILE" }

fn Options.mode(self) -> batch.Mode? {
  claim (result == :check) == @check and (result == :diff) == @diff and (result == :write) == @write

  if @check { :check } else if @diff { :diff } else if @write { :write } else { none }
}

fn Options.style(self) -> Style {
  claim (result == :tall) == @tall

  if @tall { :tall } else { :compact }
}

fn read_input(file: cli.FileOrDash?) -> List<u8> {
  claim before io.reader_or_stdin(path) { path == file?.path() }
  claim if succeeds {
    any io.Reader.read_all(_, _) returned contents { result == contents }
  }

  reader = io.reader_or_stdin(file?.path())
  reader.read_all()
}

// Prints the copy or the mistakes.
fn respond(style: Style, name: Str, input: [u8]) -> Outcome {
  // Unless writing fails, what's printed is the whole copy and nothing else.
  claim if control.tidy(input, style) returns tidied {
    if result == :fine {
      io.printed() == tidied.bytes and Log.line never called
    } else {
      result == :failed and io.with_stdout failed _
    }
  }

  // A file that's rejected gets all of its mistakes, and no copy.
  claim if control.tidy(input, style) fails control.Rejected { problems: found } {
    result == :mistakes
      and io.printed() == "".bytes
      and problems.report.calls.size == 1
      and problems.report(name, found) called
  }

  output = control.tidy(input, style) catch rejected {
    problems.report(name, rejected.problems)
    return :mistakes
  }

  outcomes.print(output, :fine)
}

// What the command does with no option, or just --tall.
fn print_copy(style: Style, file: cli.FileOrDash?) -> Outcome {
  // Only a file that was accepted gets a copy, and only one that wasn't gets a list of mistakes.
  claim before io.with_stdout(_) { control.tidy returned _ }
  claim before problems.report(_, _) { not (control.tidy returned _) }

  // The input that's named is read.
  claim read_input(file) called and if read_input failed _ { result == :failed }

  // What was read gets one response, which is all that's printed, and gives the outcome.
  claim after read_input(_) returned input { respond(style, _, input) returned result }
  claim respond.calls.size <= 1
  claim never uses io.with_stdout except [respond]

  input = read_input(file) catch e {
    Log.line("controlfmt: {e}")
    return :failed
  }

  name = if file?.file() is some(named) { named.text() } else { names.standard_input }
  respond(style, name, input)
}

fn print_help(help: [LogLine]) -> Outcome {
  claim result == :fine or (result == :failed and Log.line called)
  claim (result == :failed) == (io.with_stdout failed _)

  outcomes.print(help.map(line => "{line}\n").join(""), :fine)
}

// The exit codes that the help gives. The claims go by this, so that a slip in Outcome's table
// doesn't change them.
spec fn promised_code(outcome: Outcome) -> Int {
  match outcome {
    :failed => 2
    :mistakes => 1
    :untidy => 3
    :fine => 0
  }
}

fn main() -> u8 {
  // Unless the command line is wrong or asks for help, the one job that it names is done, and gives
  // all of the output and the exit code.
  claim cli.read called
  claim after cli.read<Options>(_) returned options {
    if options.mode() is some(mode) {
      batch.run(mode, options.style(), options.files) returned _
    } else {
      print_copy(options.style(), options.files.first()) returned _
    }
  }

  claim after batch.run(_, _, _) returned outcome { result == promised_code(outcome) }
  claim after print_copy(_, _) returned outcome { result == promised_code(outcome) }
  claim after print_help(_) returned outcome { result == promised_code(outcome) }
  claim print_copy.calls.size + batch.run.calls.size + print_help.calls.size <= 1
  claim never uses Stdout except [io.with_stdout, cli.read, cli.report]
  claim never uses io.with_stdout except [print_copy, batch.run, print_help]

  // The library never prints the help, since it would exit with 101 if that was lost.
  claim before cli.read<Options>(_, _, _, _, prints_help) { not prints_help }
  claim before cli.report(stop) { stop.reason != :help }

  // Only --write ever changes a file, and only by replacing it whole.
  claim never uses files except [files.read, file_changes.Snapshot.replace_if_unchanged]
  claim before file_changes.Snapshot.replace_if_unchanged(_, _, _, _) {
    any cli.read<Options>(_) returned options { options.write }
  }

  // What replaces a file is the copy of what was read from it, and a tidy file is never written.
  claim before file_changes.Snapshot.replace_if_unchanged(original, path, contents, _) {
    last file_changes.snapshot(from, _) returned seen
      and from == path
      and identical(seen, original)
      and original.bytes is some(input)
      and any cli.read<Options>(_) returned options {
        control.tidy(input, options.style()) returns tidied and contents == tidied.bytes
      }
      and contents != input
  }

  options = cli.read<Options>("controlfmt", prints_help: false) catch e {
    return if e.reason == :help { print_help(e.help).exit_code } else { cli.report(e) }
  }

  mode = options.mode() else return print_copy(options.style(), options.files.first()).exit_code
  batch.run(mode, options.style(), options.files).exit_code
}
