// These tests run the real main on a simulated machine.
import server/scenarios { CommandResult, run_command, start_command, write_file }
import ./samples { sheet_in }

const one_game = "Ash,3,Elm,1\n"

fn with_tool(scene: fn()) {
  scenarios.run(main, autostart: false, files: [("scores.csv", one_game)], scene)
}

test "reads a file or standard input" with scenarios {
  with_tool(() => {
    expected = CommandResult { stdout: report.text(sheet_in(one_game), :rounded) }
    expect run_command("scores.csv") == expected
    expect run_command("", input: one_game) == expected
    expect run_command("-", input: one_game) == expected
  })
}

test "--exact prints fractions" with scenarios {
  with_tool(() => {
    expect run_command("", input: "Ash,1,Elm,0").stdout.contains(" +0.50 ")
    expect run_command("--exact", input: "Ash,1,Elm,0").stdout.contains(" +1/2 ")
  })
}

test "a mistake in the scores exits with 1, and prints no table" with scenarios {
  with_tool(() => {
    expect run_command("", input: "Ash,3,Elm,1\nAsh,1,ash,0\n")
      == CommandResult { exit_code: 1, stderr: "ratings: line 2: a team can't play itself\n" }

    latin1: List<u8> = [0xc9, ',', '1', ',', 'A', ',', '0']
    write_file("latin1.csv", latin1)
    expect run_command("latin1.csv")
      == CommandResult { exit_code: 1, stderr: "ratings: the scores aren't UTF-8 text\n" }
  })
}

test "a missing file or an unknown option exits with 2" with scenarios {
  with_tool(() => {
    expect run_command("x")
      == CommandResult { exit_code: 2, stderr: "ratings: \"x\": no such file or folder\n" }
    expect run_command("--nonsense").exit_code == 2
    expect run_command("--help").stdout.contains("home team, home score")
  })
}

test "a reader that goes away ends the tool with 141" with scenarios {
  with_tool(() => {
    process = start_command("scores.csv")
    process.close_output()
    expect process.wait_for_exit(1m) == 141
  })
}
