// These tests run the real main on a simulated machine.
import server/scenarios { CommandResult, run_command }

fn with_tool(scene: fn()) {
  scenarios.run(
    main,
    autostart: false,
    files: [("good", "Package:foo"), ("bad", "Package foo\n\n-A: b\n")],
    scene,
  )
}

test "reads a file or standard input" with scenarios {
  with_tool(() => {
    expect run_command("good") == CommandResult { stdout: "Package: foo\n" }
    expect run_command("", input: "A: b\n") == CommandResult { stdout: "A: b\n" }
    expect run_command("-", input: "A: b\n") == CommandResult { stdout: "A: b\n" }
  })
}

test "prints every mistake with its line number, and no copy" with scenarios {
  stderr = """
    bad:1: expected 'Name: value', or an indented continuation line
    bad:3: '-A' isn't a field name, which is printable ASCII with no spaces and no leading '-'

    """
  with_tool(() => {
    expect run_command("bad") == CommandResult { exit_code: 1, stderr }
  })
}

test "a message can't send the file's escape codes to the terminal" with scenarios {
  with_tool(() => {
    run = run_command("", input: "\u{1b}[31m: b\n")
    expect run.stderr.starts_with("<stdin>:1: ") and not run.stderr.contains("\u{1b}")
  })
}

test "a missing file or a wrong command line exits with 2" with scenarios {
  with_tool(() => {
    expect run_command("x")
      == CommandResult { exit_code: 2, stderr: "controlfmt: \"x\": no such file or folder\n" }
    expect run_command("good bad").exit_code == 2
    expect run_command("--help").stdout.contains("usage")
  })
}
