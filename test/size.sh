#!/bin/sh
# Draws a season far larger than a real one, with the largest scores and points allowed. Every club
# plays every other twice.
set -eu
clubs=${CLUBS:-61}

awk -v n="$clubs" 'BEGIN {
  print "league: Large\nrounds: " 2 * n "\nfinals: 8\nwin: 1000000\ndraw: 500000\nbye: 1000000"
  for (c = 0; c < n; c++) print "club: Club " c
  for (r = 0; r < 2 * n; r++) {
    print "round " r + 1 "\nbye: Club " r % n
    for (g = 1; g <= (n - 1) / 2; g++) {
      home = (r + g) % n
      away = (r + n - g) % n
      print "Club " home " 1000000." 1000000 - home " v Club " away " 1000000." 1000000 - away
    }
  }
}' > season.txt

start=$(date +%s)
"$PROGRAM" season.txt --out poster.svg
echo "$clubs clubs took $(( $(date +%s) - start )) s"
[ "$(grep -c 'class="ribbon"' poster.svg)" = $(( clubs * (2 * clubs - 1) )) ]
[ "$(grep -c 'class="became-safe"' poster.svg)" = 8 ]
"$PROGRAM" season.txt --text | grep -q "^ *1  Club 0  .* $(( 2 * clubs ))000000  Safe"

# The run home is longest after round 1, and has the most marks at the end.
"$PROGRAM" season.txt --run-home --round 1 --out poster.svg
[ "$(grep -c '>bye<' poster.svg)" = $(( 2 * clubs - 1 )) ]
[ "$(grep -c '>at Club ' poster.svg)" = $(( (2 * clubs - 1) * (clubs - 1) / 2 )) ]
"$PROGRAM" season.txt --run-home --out poster.svg
[ "$(grep -c 'class="became-out"' poster.svg)" = $(( clubs - 8 )) ]

# Every club loses the most points allowed in every round.
awk -v n="$clubs" '{ print } /^round / {
  for (c = 0; c < n; c++) print "deduct: Club " c ", 1000000, ineligible player"
}' season.txt > deducted.txt
"$PROGRAM" deducted.txt --run-home --out poster.svg
[ "$(grep -c 'class="deducted"' poster.svg)" = $(( 2 * clubs * clubs )) ]
[ "$(grep -c ' lost 1000000 points ' poster.svg)" = $(( 2 * clubs * clubs )) ]
"$PROGRAM" deducted.txt --text | grep -q "^ *1  Club 0  .* $(( 2 * clubs ))000000  *0  Safe"
"$PROGRAM" deducted.txt --run-home --round 1 --out poster.svg
[ "$(grep -c '>Allowed for: ' poster.svg)" = $(( (2 * clubs - 1) * clubs )) ]
