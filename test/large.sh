#!/bin/sh
# Runs the built program, $PROGRAM, on leagues that are larger than an amateur one would be.
set -eu

# Team i's true strength is i, and playing at home is worth 3. A chain of games connects the teams,
# and the rest are drawn at random. Up to `noise` points are added to each score.
league() {
  awk -v teams="$1" -v games="$2" -v noise="$3" '
    function below(n) { seed = seed * 16807 % 2147483647; return seed % n }
    BEGIN {
      seed = 1
      for (game = 1; game <= games; game++) {
        home = game < teams ? game : below(teams)
        away = game < teams ? game - 1 : (home + 1 + below(teams - 1)) % teams
        home_score = home + 3 + below(noise + 1)
        print "T" home "," home_score ",T" away "," away + below(noise + 1)
      }
    }'
}

# With no noise, the true strengths come back exactly, less their average of 75.
league 151 1500 0 > clean.csv
"$PROGRAM" --exact clean.csv > out
grep -q '^Home advantage: +3 a game' out
awk '$2 ~ /^T[0-9]+$/ && $4 == substr($2, 2) - 75 && $1 == 76 - $4 { print $2 }' out > right
[ "$(wc -l < right)" -eq 151 ]

# So the playoff places go to the strongest, and walkovers against Bye don't move them.
awk -F, '{ print; print $1 ",9,Bye,0" }' clean.csv | "$PROGRAM" --exact --top 100 > with_places
grep -qx "Playoff places: $(seq -s ', ' -f 'T%g' 150 -1 52) and T51" with_places
sed '/^Playoff places/,/^$/d' with_places | cmp - out

# With noise the fractions have hundreds of digits, and they still don't depend on the order.
league 151 1500 40 > noisy.csv
"$PROGRAM" --exact noisy.csv > out
sort -r noisy.csv | "$PROGRAM" --exact | cmp - out

# Deleting each game in turn changes the leader for just the games that the report lists.
leader() { awk '$1 == "1" || $1 == "=1" { print $2 }'; }
league 30 150 200 > close.csv
"$PROGRAM" close.csv > out
awk '/would lead$/ { print $1 "," $2 $3 "," $4, $5 }' out | sort > listed
line=0
while read -r game; do
  line=$((line + 1))
  after=$(sed "${line}d" close.csv | "$PROGRAM" | leader)
  [ "$after" = "$(leader < out)" ] || echo "$game $after"
done < close.csv | sort -u > changed
[ -s changed ]
diff listed changed

league 20 100000 5 | "$PROGRAM" > out
grep -q '^20 teams, 100,000 games' out

# Prints fixtures, which are other games than the first 3,000, with their scores left blank.
fixtures() { league "$1" $((3000 + $2)) 0 | awk -F, 'NR > 3000 { print $1 ",," $3 "," }'; }

# With no noise, each prediction is the true margin, and the list accounts for every fixture.
fixtures 151 3000 > to_play.csv
cat to_play.csv clean.csv | "$PROGRAM" --exact > out
grep -q '^Still to play: 3,000 fixtures$' out
awk -F, '{
  margin = substr($1, 2) + 3 - substr($3, 2)
  print $1, "v", $3, (margin > 0 ? $1 " by " margin : margin < 0 ? $3 " by " (-margin) : "level")
}' to_play.csv | sort > expected
awk '/^  T[0-9]+ v / {
  copies = $5 == "times)" ? substr($4, 2) : 1
  sub(/\([0-9]+ times\)/, "")
  $1 = $1
  while (copies-- > 0) print
}' out | sort | diff expected -

# 3,000 fixtures at most double the time of the rounded report. Other work on the machine can slow
# any one run, so the quickest of three are compared.
microseconds() {
  start=$(date +%s%N)
  "$PROGRAM" "$1.csv" > "$1.out"
  echo $((($(date +%s%N) - start) / 1000))
}

league 200 3000 5 > played.csv
fixtures 200 3000 | cat played.csv - > season.csv
for _ in 1 2 3; do
  microseconds played >> played.times
  microseconds season >> season.times
done
[ "$(sort -n season.times | head -1)" -le $((2 * $(sort -n played.times | head -1))) ]
head -c "$(wc -c < played.out)" season.out | cmp - played.out
