#!/bin/sh
# Runs the built program on the example season.
set -eu
example=$(dirname "$0")/../examples/mallee-plains.txt

expect_count() {
  found=$(grep -c -- "$2" poster.svg || true)
  [ "$found" = "$1" ] || { echo "expected $1 of $2, but found $found"; exit 1; }
}

"$PROGRAM" "$example" --out poster.svg
"$PROGRAM" - < "$example" | cmp - poster.svg
expect_count 153 'class="ribbon"'
expect_count 18 'class="leader"'
expect_count 4 'class="became-safe"'
expect_count 4 'class="postponed"'
expect_count 2 'class="tied"'

# To see that --out isn't a season, the program mustn't wait on a pipe or trip over a stream.
"$PROGRAM" "$example" --out /dev/stdout | cmp - poster.svg
"$PROGRAM" "$example" --out /dev/stdout > redirected.svg
cmp redirected.svg poster.svg
cp "$example" season.txt
if "$PROGRAM" - --out season.txt < season.txt 2> /dev/null; then exit 1; fi
cmp season.txt "$example"

# This season only reaches the file while the program is waiting for it.
ln -s slow.txt link.txt
for out in slow.txt link.txt; do
  rm -f slow.txt
  status=0
  (sleep 1; cat "$example") | tee slow.txt | "$PROGRAM" - --out "$out" 2> /dev/null || status=$?
  cmp slow.txt "$example"
  [ "$status" = 2 ]
done

"$PROGRAM" "$example" --round 14 > poster.svg
expect_count 0 'class="safe"'

sed 's/^bye: 0$/bye: 4/' "$example" | "$PROGRAM" - --text | grep -q 'Yallock Flat .* Safe from R15$'

"$PROGRAM" "$example" --text | head -n 9 > ladder.txt
diff - ladder.txt <<'END'
Mallee Plains Football League 2026
The final ladder, after 18 rounds

   Club             P   W   L  D  C  B   For  Agst       %  Pts  Finals
1  Lake Tyrone     16  13   2  1  0  2  1403  1133  123.83   54  Safe from R15
2  Yallock Flat    16  12   4  0  0  2  1335  1198  111.44   48  Safe from R15
3  Mount Arkle     16  11   5  0  0  2  1287   975  132.00   44  Safe from R17
4  Burrabri        16  11   5  0  0  2  1364  1132  120.49   44  Safe from R16
5  Wattle Creek    15   7   7  1  1  2  1272  1233  103.16   32
END

"$PROGRAM" "$example" --round 15 --run-home > poster.svg
expect_count 4 'class="became-out"'
expect_count 1 '>The run home<'
"$PROGRAM" "$example" --round 15 --run-home --text \
  | grep -qx 'Pine Siding: R16 v Yallock Flat, R16 v Dunmore United, R17 at Gumvale, R18 v Corella'

# A deduction in round 17 leaves Yallock Flat without a shield, even on an earlier round's poster.
awk '{ print } /^round 17:/ { print "deduct: Yallock Flat, 20, salary cap" }' "$example" > season.txt
"$PROGRAM" season.txt --out poster.svg
expect_count 1 'class="deducted"'
expect_count 1 '>Round 17: Yallock Flat lost 20 points (salary cap).<'
expect_count 4 'class="became-safe"'
"$PROGRAM" season.txt --text | grep -q '^5  Yallock Flat .* 20   28$'
"$PROGRAM" "$example" --round 16 --out poster.svg
expect_count 3 'class="became-safe"'
"$PROGRAM" season.txt --round 16 --out poster.svg
expect_count 2 'class="became-safe"'
expect_count 0 'class="deducted"'
expect_count 1 '>Allowed for: Yallock Flat will lose 20 points in round 17.<'

# With these rules, the marks are more cautious than the poster's usual words would say.
with_rule() { awk -v rule="$1" '{ print } /^draw:/ { print rule }' "$example" > season.txt; }
with_rule 'forfeit loss: -4'
"$PROGRAM" season.txt --round 15 --text | grep -q 'Yallock Flat .* 44$'
"$PROGRAM" season.txt --round 15 --out poster.svg
expect_count 1 '>Safety allows for a club forfeiting its games left.<'
with_rule 'forfeit win: 2'
"$PROGRAM" season.txt --round 10 --run-home --text | grep -q 'Yallock Flat .* In the hunt$'
"$PROGRAM" season.txt --round 10 --run-home --out poster.svg
expect_count 1 '>Wins needed allow for games won by forfeit.<'
