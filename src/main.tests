// The command's options, input and exit codes. These tests run the real main on a simulated
// machine.
import server/scenarios { CommandResult, run_command, start_command, write_file }
import ./outputs { one_game, report_of, with_tool }

test "reads a file or standard input" with scenarios {
  with_tool(() => {
    expected = CommandResult { stdout: report_of(one_game) }
    expect run_command("scores.csv") == expected
    expect run_command("", input: one_game) == expected
    expect run_command("-", input: one_game) == expected
  })
}

test "--exact prints fractions" with scenarios {
  with_tool(() => {
    expect run_command("", input: "Ash,1,Elm,0").stdout.contains(" +0.50 ")
    expect run_command("--exact", input: "Ash,1,Elm,0").stdout.contains(" +1/2 ")
  })
}

test "--top takes only a whole number, 1 or more" with scenarios {
  with_tool(() => {
    for value in ["0", "00", "-1", "+2", "1.5", "2.0", "1e3", "0x2", "1,000", "two", ""] {
      ran = run_command("scores.csv --top={value}")
      expect ran.exit_code == 2 and ran.stdout == ""
      expect ran.stderr.contains("must be a whole number, 1 or more")
    }

    for arguments in ["--top 0", "--top -1", "--top", "--top --exact"] {
      ran = run_command(arguments, input: "Ash,1,Elm,0\n")
      expect ran.exit_code == 2 and ran.stdout == ""
    }
  })
}

test "no number of places is too large" with scenarios {
  with_tool(() => {
    for value in ["02", "9223372036854775807", "9223372036854775808", "9".repeat(6000)] {
      expect run_command("--top {value} scores.csv")
        == CommandResult { stdout: report_of(one_game, top: 2) }
    }
  })
}

test "the help explains fixtures and byes" with scenarios {
  with_tool(() => {
    help = run_command("--help").stdout
    expect help.contains("both scores blank for a fixture") and help.contains("Bye")
  })
}

test "the help explains the playoff places" with scenarios {
  with_tool(() => {
    help = run_command("--help").stdout
    expect help.contains("--top N") and help.contains("playoff places")
  })
}

test "a mistake in the scores exits with 1, and prints no table" with scenarios {
  with_tool(() => {
    expect run_command("", input: "Ash,3,Elm,1\nAsh,1,ash,0\n")
      == CommandResult { exit_code: 1, stderr: "ratings: line 2: a team can't play itself\n" }

    latin1: List<u8> = [0xc9, ',', '1', ',', 'A', ',', '0']
    write_file("latin1.csv", latin1)
    expect run_command("latin1.csv")
      == CommandResult { exit_code: 1, stderr: "ratings: line 1: the scores aren't UTF-8 text\n" }
  })
}

test "a missing file or an unknown option exits with 2" with scenarios {
  with_tool(() => {
    expect run_command("missing.csv") == CommandResult {
      exit_code: 2,
      stderr: "ratings: \"missing.csv\": no such file or folder\n",
    }

    expect run_command("--nonsense").exit_code == 2
    expect run_command("--help").stdout.contains("home team, home score")
  })
}

test "a reader that goes away ends the tool with 141" with scenarios {
  with_tool(() => {
    process = start_command("scores.csv")
    process.close_output()
    expect process.wait_for_exit(1m) == 141
  })
}
