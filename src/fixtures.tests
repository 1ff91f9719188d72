import ./outputs { report_of }

test "only the final margin is rounded" {
  // The table shows +0.17 and -0.17.
  expect report_of("A,1,B,0; A,0,B,0; A,0,B,0; B,,A,").contains("  B v A  A by 0.33\n")
}

test "a margin that rounds to zero still names who's favored" {
  lines = "A,,B,; A,0,B,1; " + "A,0,B,0; ".repeat(199)
  expect report_of(lines).contains("  A v B  B by 0.01\n")
  expect report_of(lines + "A,0,B,0").contains("  A v B  B by less than 0.01\n")
  expect report_of(lines + "A,0,B,0", :exact).contains("  A v B  B by 1/201\n")
}

test "a margin may be larger than any score" {
  most = Int.max_value()
  expect report_of("A,{most},B,0; B,{most},C,0; C,,A,").contains("A by 18446744073709551614.00\n")
}

test "a home advantage that one group reveals counts in another's fixtures" {
  expect report_of("A,2,B,0; B,2,A,0; C,1,D,0; D,,C,").contains("  D v C  D by 3.00\n")
}

test "repeats are counted under any spelling, with commas" {
  expect report_of("O'Neil,,Oak,; O’NEIL,,oak,; ".repeat(500))
    .contains("Still to play: 1,000 fixtures\n  O'Neil v Oak (1,000 times)  no prediction\n")
}

test "byes leave no trace, even in a spelling" {
  lines = each("", "Ash,1,Elm,0", "Ash,1,Elm,0; Oak,,Ash,")
  expect report_of("{lines}; OAK,,Bye,; Bye,,OAK,; Yew,,bye,") == report_of(lines)
}

test "the best match is already a fixture either way round, at any venue" {
  fixture = each("A,,C,", "c,,a,", "C,,A,,neutral")
  games = each("A,1,B,0; B,1,C,0", "A,1,B,0; C,1,D,0")
  expect report_of("{games}; {fixture}").contains(".\n  It's already a fixture.\n\nStill to play")
  expect not report_of("{games}; A,,B,; B,,C,; A,,E,").contains("already")
}

test "the groups to come include unrated teams, and groups with no fixture" {
  pairs = List.filled_by(999, number => "H{number},,V{number},").join("; ")
  expect report_of("A,1,B,0; {pairs}").contains("the league will be in 1,000 groups.\n")
  expect report_of("A,1,B,0; C,1,D,0; A,,E,; E,,C,; B,,D,").contains("will be in 1 group.\n")
}
