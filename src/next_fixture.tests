import ./outputs { report_of }

// Returns the report's last two lines, with a colon between them.
fn advice(lines: Str) -> Text {
  report_of(lines).lines().last_items(2).join(":").trim_prefix("Best fixture to play next: ")
}

const weakest = "  No fixture's teams are more weakly linked."

test "any fixture that joins groups beats the weakest link" {
  expect advice("A,1,B,0; B,1,C,0; A,,C,; Y,,Z,,neutral; Y,,Z,,neutral")
    == "Y v Z (neutral):  It lets 1 more pair of teams be compared."
}

test "links in different groups are compared by their true gaps" {
  // The gaps are 2/3 in the triangle, and 1 in the pair.
  expect advice("A,1,B,0; B,1,C,0; C,1,A,0; Y,1,Z,0; A,,B,; Z,,Y,") == "Z v Y:{weakest}"
}

test "a tie goes to the first listed" {
  expect advice("A,1,B,0; B,,A,; A,,B,,neutral; A,,B,") == "A v B:{weakest}"
  expect advice("A,1,B,0; B,,A,; A,,B,,neutral") == "A v B (neutral):{weakest}"
}

test "groups of two and two are weighed against groups of four and one" {
  // The new pairs' gaps total 8 for the two pairs, 8 from the chain's middle, and 10 from its end.
  lines = "K,0,L,0; M,0,N,0; K,,M,; P,0,Q,0; Q,0,R,0; R,0,S,0"
  four = "  It lets 4 more pairs of teams be compared."
  expect advice("{lines}; A,,P,") == "K v M:{four}"
  expect advice("{lines}; A,,Q,") == "A v Q:{four}"
  expect advice("{lines}; Q,,A,") == "K v M:{four}"
  expect advice("{lines}; Q,,A,; P,0,Q,0") == "Q v A:{four}"
}

test "a large count of pairs has commas" {
  stars = List.filled_by(31, number => "A,0,A{number},0; B,0,B{number},0").join("; ")
  expect advice("{stars}; A1,,B1,; B,,A,")
    == "B v A:  It lets 1,024 more pairs of teams be compared."
}
