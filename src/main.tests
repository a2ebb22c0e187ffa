// Examples of whole commands, which run the real main on a simulated machine.
import file_details
import sim
import server/scenarios { CommandResult, main_host, read_file, run_command }
import ./machine { mistake_in, tidy, untidy, with_files, wrong }

// ## Printing a copy

test "with no option, it prints the copy of a file or of standard input" with scenarios {
  with_files([("good", "Package:foo")], () => {
    expect run_command("good") == CommandResult { stdout: "Package: foo\n" }
    expect run_command("", input: "A: b\n") == CommandResult { stdout: "A: b\n" }
    expect run_command("-", input: "A: b\n") == CommandResult { stdout: "A: b\n" }
  })
}

test "with no option there's one file at most, no folder, and its name is as given" with scenarios {
  with_files([("bad", wrong), ("a/debian/control", tidy)], () => {
    expect run_command("./bad") == CommandResult { exit_code: 1, stderr: mistake_in("./bad") }
    expect run_command("a")
      == CommandResult { exit_code: 2, stderr: "controlfmt: \"a\": it's a folder\n" }
    expect run_command("bad bad").stderr
      == "controlfmt: too many arguments for [FILE]: expected at most 1 (see --help)\n"
  })
}

test "--tall alone prints one file's tall copy, or its mistakes" with scenarios {
  input = """
    Source: hello
    Build-Depends: texinfo,debhelper-compat(=13)

    Package: hello
    Architecture: any
    Depends: $\{misc:Depends}, zsh|bash
    Suggests: hello-doc
    Recommends:
    Description: greets
      the world, twice

    """
  stdout = """
    Source: hello
    Build-Depends:
     debhelper-compat (= 13),
     texinfo,

    Package: hello
    Architecture: any
    Depends:
     zsh | bash,
     $\{misc:Depends},
    Suggests:
     hello-doc,
    Recommends:
    Description: greets
      the world, twice

    """
  uploaders = "Uploaders: Zed <z@example.org>, Al <a@example.org>\n"
  commented = "Source: aa\nBuild-Depends: zlib1g-dev [linux-any],\n# for the tests\n"
    + "               python3-pytest <!nocheck>\n# cmake,\n{uploaders}"
  its_copy = "Source: aa\nBuild-Depends:\n# for the tests\n python3-pytest <!nocheck>,\n"
    + " zlib1g-dev [linux-any],\n# cmake,\n{uploaders}"
  with_files([("debian/control", commented)], () => {
    expect run_command("--tall", input) == CommandResult { stdout }
    expect run_command(each("--tall debian/control", "debian/control --tall"))
      == CommandResult { stdout: its_copy }

    stderr = "<stdin>:4: expected ',' or '|', but found 'zlib1g-dev'\n"
    expect run_command("--tall", input: "Source: aa\nBuild-Depends:\n cmake\n zlib1g-dev,\n")
      == CommandResult { exit_code: 1, stderr }
  })
}

test "--tall puts a binary package's list on one line, however wide it is" with scenarios {
  (b, c) = ("b".repeat(32), "c".repeat(32))
  folded = "Package: pp\nSource: ss\nSuggests: {c},\n {b},\n aa\n"
  with_files([("DEBIAN/control", folded)], () => {
    expect run_command("--tall DEBIAN/control")
      == CommandResult { stdout: "Package: pp\nSource: ss\nSuggests: aa, {b}, {c}\n" }
  })
}

// ## Messages

test "every mistake is printed with its line number, and there's no copy" with scenarios {
  stderr = """
    bad:1: expected 'Name: value', or an indented continuation line
    bad:3: '-A' isn't a field name, which is printable ASCII with no spaces and no leading '-'

    """
  with_files([("bad", "Package foo\n\n-A: b\n")], () => {
    expect run_command("bad") == CommandResult { exit_code: 1, stderr }
  })
}

test "each kind of mistake has its own words" with scenarios {
  input = concat([
    " a\n-----BEGIN PGP SIGNED MESSAGE-----\nA: \r",
    [u8(0xff)],
    "\na: 1\n b\n",
    "Breaks: a | b\nProvides: a (>= 1)\nDepends: a [x !y], b c, d |\n\u{c}\n",
  ])
  stderr = """
    <stdin>:1: this indented line has no field to continue (write an empty line in a description as ' .')
    <stdin>:2: signed files aren't supported, since tidying would break the signature
    <stdin>:3: the line isn't valid UTF-8
    <stdin>:3: a carriage return may only come just before a line feed
    <stdin>:4: a is already in this stanza, on line 3
    <stdin>:5: a must fit on one line, so it can't be continued
    <stdin>:6: this field can't have alternatives ('|')
    <stdin>:7: this field can only give an exact version, with '='
    <stdin>:8: either every architecture in the brackets has a '!', or none may
    <stdin>:8: expected ',' or '|', but found 'c'
    <stdin>:8: expected a package name, but the dependency ends here
    <stdin>:9: this line looks empty, but has a form feed or a vertical tab

    """
  with_files([], () => {
    expect run_command("", input) == CommandResult { exit_code: 1, stderr }
    expect run_command("").stderr
      == "<stdin>:1: there are no fields, and a control file needs at least one\n"
  })
}

test "a long message isn't cut short" with scenarios {
  name = "A".repeat(5000)
  with_files([], () => {
    expect run_command("", input: "{name}:\n{name}:\n").stderr
      == "<stdin>:2: {name} is already in this stanza, on line 1\n"
  })
}

test "a message can't send the file's escape codes to the terminal" with scenarios {
  with_files([], () => {
    run = run_command("", input: "\u{1b}[31m: b\n")
    expect run.stderr.starts_with("<stdin>:1: ") and not run.stderr.contains("\u{1b}")
  })
}

// ## The command line

test "the help covers the options, the exit codes and CI" with scenarios {
  with_files([], () => {
    help = run_command("--help").stdout
    expect help.contains("--tall")
    expect help.contains(each("--diff", "--write", "debian/control", "Exit code", "--check ."))
  })
}

test "a missing file or a wrong command line exits with 2" with scenarios {
  with_files([("good", tidy), ("bad", wrong)], () => {
    expect run_command("x")
      == CommandResult { exit_code: 2, stderr: "controlfmt: \"x\": no such file or folder\n" }
    expect run_command("good bad").exit_code == 2
    expect run_command("--help").stdout.contains("usage")
  })
}

test "two options together are a wrong command line" with scenarios {
  stderr = "controlfmt: only one of --check, --diff and --write may be given (see --help)\n"
  with_files([("a", untidy)], () => {
    expect run_command(each("--check --diff a", "--write --check a", "--diff a --write"))
      == CommandResult { exit_code: 2, stderr }
    expect read_file("a") == untidy
  })
}

test "--write refuses standard input, and then writes nothing" with scenarios {
  stderr =
    "controlfmt: --write needs a file or a folder, and can't take standard input (see --help)\n"
  with_files([("control", untidy)], () => {
    expect run_command(each("--write control -", "--write -", "--write"), input: "Package: a\n")
      == CommandResult { exit_code: 2, stderr }
    expect read_file("control") == untidy
  })
}

test "--tall changes nothing about which command lines are wrong" with scenarios {
  with_files([("a", untidy), ("t/debian/control", untidy)], () => {
    line = each("a a", "t", "--check --write a", "--write", "--write a -")
    run = run_command("--tall {line}")
    expect run.exit_code == 2 and run == run_command(line)
    expect read_file("a") == untidy
  })
}

// ## What --check, --diff and --write share

const team: List<(Str, [u8])> = [
  ("team/bb/debian/control", "Source: bb\nBuild-Depends: zlib1g-dev,cmake\n"),
  ("team/aa/debian/control", "Source: aa\nBuild-Depends: zlib1g-dev,cmake\n"),
  ("team/aa/t/debian/control", "not a field\n"),
  ("team/cc/debian/control", "Source: cc\nBuild-Depends: cmake, zlib1g-dev\n"),
  ("team/.old/debian/control", "Source: old\nBuild-Depends: zlib1g-dev,cmake\n"),
  ("team/more/dd/debian/control", "Source: dd\r\n"),
]

test "--check searches a tree of packages" with scenarios {
  stdout = "team/aa/debian/control\nteam/bb/debian/control\nteam/more/dd/debian/control\n"
  with_files(team, () => {
    expect run_command(each("--check ./team/", "--check .", "--check team/aa team team/bb"))
      == CommandResult { exit_code: 3, stdout }
  })
}

test "the current folder's control file is called debian/control" with scenarios {
  with_files([("debian/control", wrong)], () => {
    expect run_command(each("--check .", "--check ./ debian/control"))
      == CommandResult { exit_code: 1, stderr: mistake_in("debian/control") }
  })
}

test "a folder that yields no file is a failure" with scenarios {
  stderr = "controlfmt: docs: no debian/control was found in this folder or below it\n"
  with_files([("docs/readme", "hello\n"), ("good", tidy), ("bad", wrong)], () => {
    expect run_command("--check docs good bad")
      == CommandResult { exit_code: 2, stderr: stderr + mistake_in("bad") }
  })
}

test "a file that has several names is handled once, under the first" with scenarios {
  with_files([("t/a/debian/control", untidy)], () => {
    main_host().run_function(() => file_details.make_symlink("t/a", "link"))
    paths = "link t t//a t/a/../a/debian/control"
    stdout = "link/debian/control\n"
    expect run_command("--check {paths}") == CommandResult { exit_code: 3, stdout }
    expect run_command("--diff {paths}") == run_command("--diff link")
    expect run_command("--write {paths}") == CommandResult { stdout }
  })
}

test "each hard link is a file of its own, as it is to patch" with scenarios {
  with_files([("a", untidy)], () => {
    main_host().run_function(() => file_details.make_hard_link("a", "b"))
    expect run_command("--check a b") == CommandResult { exit_code: 3, stdout: "a\nb\n" }
    expect run_command("--write a b") == CommandResult { stdout: "a\nb\n" }
    expect run_command("--check a b") == CommandResult {}
  })
}

test "a failure outranks mistakes, which outrank an untidy file, and none stops the rest"
    with scenarios {
  with_files([("a", untidy), ("bad", wrong)], () => {
    expect run_command(each("--check ./bad a", "--check a bad"))
      == CommandResult { exit_code: 1, stdout: "a\n", stderr: mistake_in("bad") }

    stderr = "controlfmt: \"x\": no such file or folder\n" + mistake_in("bad")
    expect run_command("--check ./x bad a x")
      == CommandResult { exit_code: 2, stdout: "a\n", stderr }
  })
}

test "with --tall, --check, --diff and --write go by the tall copy" with scenarios {
  files: List<(Str, [u8])> = [
    ("team/aa/debian/control", "Source: aa\nBuild-Depends:\n cmake,\n zlib1g-dev,\n"),
    ("team/bb/debian/control", "Source: bb\nBuild-Depends: cmake, zlib1g-dev\n"),
    ("team/cc/debian/control", "Source: cc\nBuild-Depends:\n cmake,\n zlib1g-dev\n"),
  ]
  stdout = "team/bb/debian/control\nteam/cc/debian/control\n"
  changes = "--- a/team/cc/debian/control\n+++ b/team/cc/debian/control\n@@ -1,4 +1,4 @@\n"
    + " Source: cc\n Build-Depends:\n  cmake,\n- zlib1g-dev\n+ zlib1g-dev,\n"
  with_files(files, () => {
    expect run_command("--check --tall team") == CommandResult { exit_code: 3, stdout }
    expect run_command("--tall --diff team/cc") == CommandResult { exit_code: 3, stdout: changes }
    expect run_command("--write --tall team") == CommandResult { stdout }
    expect read_file("team/bb/debian/control")
      == "Source: bb\nBuild-Depends:\n cmake,\n zlib1g-dev,\n"
    expect run_command("--tall --check team") == CommandResult {}
    expect run_command("--tall --check", input: "Source: aa\nBuild-Depends: cmake\n")
      == CommandResult { exit_code: 3, stdout: "<stdin>\n" }
    expect run_command("team/bb/debian/control")
      == CommandResult { stdout: "Source: bb\nBuild-Depends: cmake, zlib1g-dev\n" }
  })
}

// ## --check

test "--check names each untidy file once, in the order given" with scenarios {
  with_files([("a", untidy), ("b", "A: b\r\n"), ("tidy", tidy)], () => {
    expect run_command("--check ./b tidy a b ././a")
      == CommandResult { exit_code: 3, stdout: "b\na\n" }
    expect run_command("--check tidy") == CommandResult {}
    expect read_file("a") == untidy
  })
}

test "--check reads standard input once, and tells it from a file" with scenarios {
  with_files([("-", untidy), ("<stdin>", wrong)], () => {
    expect run_command("--check", input: "Package: a\nDepends: b, z")
      == CommandResult { exit_code: 3, stdout: "<stdin>\n" }
    expect run_command("--check - ./- -", input: untidy)
      == CommandResult { exit_code: 3, stdout: "<stdin>\n-\n" }
    expect run_command("--check - '<stdin>'", input: tidy)
      == CommandResult { exit_code: 1, stderr: mistake_in("<stdin>") }
  })
}

// ## --diff

test "--diff prints each untidy file's changes, with three lines of context" with scenarios {
  hello = """
    Source: hello
    Build-Depends: texinfo,debhelper-compat(=13)

    Package: hello
    Architecture: any
    Description: greets
     the world

    """
  stdout = concat([
    "--- a/hello/debian/control\n+++ b/hello/debian/control\n@@ -1,5 +1,5 @@\n Source: hello\n",
    "-Build-Depends: texinfo,debhelper-compat(=13)\n",
    "+Build-Depends: debhelper-compat (= 13), texinfo\n \n Package: hello\n Architecture: any\n",
  ]).utf8_lossy()
  with_files([("hello/debian/control", hello), ("good", tidy), ("bad", wrong)], () => {
    expect run_command("--diff hello") == CommandResult { exit_code: 3, stdout }
    expect run_command("--diff good") == CommandResult {}
    expect run_command("--diff bad good hello")
      == CommandResult { exit_code: 1, stdout, stderr: mistake_in("bad") }
    expect read_file("hello/debian/control") == hello
  })
}

test "--diff reads standard input, and shows a missing line feed" with scenarios {
  stdout = "--- a/<stdin>\n+++ b/<stdin>\n@@ -1 +1 @@\n-A: b\n\\ No newline at end of file\n+A: b\n"
  with_files([], () => {
    expect run_command(each("--diff", "--diff -"), input: "A: b")
      == CommandResult { exit_code: 3, stdout }
  })
}

test "--diff shows a missing line feed after a list that's otherwise tidy" with scenarios {
  stdout = "--- a/<stdin>\n+++ b/<stdin>\n@@ -1,2 +1,2 @@\n Package: pp\n"
    + "-Depends: aa\n\\ No newline at end of file\n+Depends: aa\n"
  with_files([], () => {
    expect run_command("--diff", input: "Package: pp\nDepends: aa")
      == CommandResult { exit_code: 3, stdout }
  })
}

test "a diff for a link that's named keeps the link's name" with scenarios {
  with_files([("a", untidy)], () => {
    main_host().run_function(() => file_details.make_symlink("a", "link"))
    stdout = "--- a/link\n+++ b/link\n@@ -1,2 +1,2 @@\n Package: a\n"
      + "-Depends: z|y,b\n+Depends: b, z | y\n"
    expect run_command("--diff link") == CommandResult { exit_code: 3, stdout }
  })
}

// ## --write

test "--write replaces the untidy files that it's given, and no others" with scenarios {
  with_files(team, () => {
    expect run_command("--write team/more team/cc ./team/bb/debian/control")
      == CommandResult { stdout: "team/more/dd/debian/control\nteam/bb/debian/control\n" }
    expect read_file("team/more/dd/debian/control") == "Source: dd\n"
    expect read_file("team/bb/debian/control") == "Source: bb\nBuild-Depends: cmake, zlib1g-dev\n"
    expect run_command("--check team ./team/aa/debian/control")
      == CommandResult { exit_code: 3, stdout: "team/aa/debian/control\n" }
  })
}

test "--write goes on past a file that has mistakes, is missing or is read-only" with scenarios {
  with_files([("bad", wrong), ("good", untidy), ("locked", untidy), ("last", untidy)], () => {
    expect run_command("--write bad good")
      == CommandResult { exit_code: 1, stdout: "good\n", stderr: mistake_in("bad") }

    main_host().run_function(() => file_details.chmod("locked", 0o444))
    stderr = concat([
      "controlfmt: \"x\": no such file or folder\n",
      "controlfmt: \"locked\": access is denied\n",
    ]).utf8_lossy()
    expect run_command("--write x ./locked last")
      == CommandResult { exit_code: 2, stdout: "last\n", stderr }
    expect read_file("bad") == wrong and read_file("locked") == untidy and read_file("x") is none
    expect read_file("good") == tidy and read_file("last") == tidy
  })
}

test "--write leaves a file alone if a line has lost its indentation, and says to indent it"
    with scenarios {
  text = "Source: ss\n\nPackage: pp\nDepends: zz,\n$\{misc:Depends},\nDescription: d\n"
  stderr = "debian/control:5: this line isn't a field, so indent it if it continues the one above\n"
  with_files([("debian/control", text)], () => {
    expect run_command("--write .") == CommandResult { exit_code: 1, stderr }
    expect read_file("debian/control") == text
  })
}

test "a full disk leaves each file as it was, and no other behind" with scenarios {
  with_files([("a/debian/control", untidy), ("b", tidy)], () => {
    room = each(0, 10)
    main_host().edit_disk(disk => { disk.free_bytes = room })
    run = run_command("--write a b")
    expect run.exit_code == 2 and run.stdout == ""
    expect run.stderr == "controlfmt: \"a/debian/control\": the disk is full\n"
    expect read_file("a/debian/control") == untidy
    expect main_host().run_function(() => io.list_names("a/debian")) == ["control"]
  })
}

test "after a kill, a power loss or a failing disk, each file is the old one or its copy"
    with scenarios {
  with_files([("t/a/debian/control", untidy), ("b", untidy)], () => {
    // If a sync fails, the next run finds a tidy file and leaves it alone, so a power loss can
    // still bring the old bytes back. Those are allowed.
    scenarios.check_all_or_nothing(each("--write t", "--write b"), second_run_lasts: false)
  })
}

test "two runs at once leave the copy, and a check sees one version or the other" with scenarios {
  with_files([("a", untidy)], () => {
    scenarios.check_concurrent("--write a", each("--write a", "--diff a"), busy: ["changed"])
  })
}

test "an edit that's made while a file is being tidied is kept, up to the last check"
    with scenarios {
  edited = "Package: edited\n"
  refusal = CommandResult {
    exit_code: 2,
    stderr: "controlfmt: \"a\": it has changed since it was read\n",
  }

  var endings = List<(CommandResult, Text?)>()
  for operation in 1..=20 {
    with_files([("a", untidy)], () => {
      (run, _) = sim.pause_at_file_operation(
        operation,
        1m,
        () => run_command("--write a"),
        _ => scenarios.write_file("a", edited),
      )

      endings.push((run, read_file("a")))
    })
  }

  // No system call renames a file only if it's unchanged, so an edit just before that is lost.
  endings.dedup()
  expect endings[..3]
    == [(CommandResult {}, edited), (refusal, edited), (CommandResult { stdout: "a\n" }, tidy)]
}
