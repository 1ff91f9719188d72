#!/bin/sh
# Runs the example in README.md on the built program, $PROGRAM, so that the two can't drift apart.
set -eu

project=$(dirname "$0")/..

# Prints the indented block that follows the line of README.md which starts with these words.
block_after() {
  awk -v words="$1" '
    index($0, words) == 1 { is_found = 1 }
    !is_found { next }
    /^    / { printf "%s%s\n", blanks, substr($0, 5); blanks = ""; is_inside = 1; next }
    is_inside && $0 == "" { blanks = blanks "\n"; next }
    is_inside { exit }
    END { if (!is_inside) { print "README.md has no block after: " words > "/dev/stderr"; exit 1 } }
  ' "$project/README.md"
}

mkdir out examples
ln -s "$PROGRAM" out/ratings
block_after 'The scores are CSV' > examples/league.csv
diff examples/league.csv "$project/examples/league.csv"

block_after '## Running it' | grep '^out/ratings' > commands
[ "$(wc -l < commands)" -eq 2 ]

block_after 'For those, it prints' > expected
sh -c "$(sed -n 1p commands)" > rounded
diff expected rounded

# The second command prints the same report in fractions, which round to the first one's figures.
sh -c "$(sed -n 2p commands)" > exact
grep -q '^Home advantage: +167/139 a game' exact
round() {
  awk '{
    for (i = 1; i <= NF; i++) {
      if ($i !~ /^[-+][0-9]+(\/[0-9]+)?$/) continue
      split($i "/1", parts, "/")
      $i = sprintf("%+.2f", parts[1] / parts[2])
    }
    $1 = $1
    print
  }' "$1"
}

round expected > expected_words
round exact | diff expected_words -

# With the fixtures added, the report is the same as far as the best match.
block_after 'A line with both scores blank' > fixtures.csv
block_after 'With those lines added' > ending
cat examples/league.csv fixtures.csv | out/ratings > season
sed '/^Best match to add/,$d' expected | cat - ending | diff - season

# Each playoff section goes just before the one on removing games, and changes nothing else.
expect_playoffs() {
  out/ratings "$1" > plain
  {
    sed '/^Removing any one/,$d' plain
    block_after "$3"
    echo
    sed -n '/^Removing any one/,$p' plain
  } > with_places
  out/ratings --top "$2" "$1" | diff with_places -
}

block_after '`--top N` names' > tied.csv
expect_playoffs tied.csv 3 'With `--top 3`'
expect_playoffs examples/league.csv 4 '**While the league is in separate groups'
expect_playoffs examples/league.csv 8 "If there's a place for every rated team"
