#!/bin/sh
# README.md's first example shows the season that it names, and runs as it's shown.
set -eu
project=$(dirname "$0")/..
mkdir tmp
ln -s "$PROGRAM" tmp/main
cp -R "$project/examples" examples

# The indented block that starts with this text, without its indent.
block() {
  awk -v start="    $1" '
    index($0, start) == 1 { inside = 1 }
    inside && /^[^ ]/ { exit }
    inside { print substr($0, 5) }
  ' "$project/README.md"
}

[ "$(block 'league: ')" = "$(cat examples/avon-valley.txt)" ]

for option in --text --out; do
  shown=$(block "\$ tmp/main examples/avon-valley.txt $option")
  command=$(echo "$shown" | sed -n '1s/^\$ //p')
  printed=$(${command:?} 2>&1)
  [ "$printed" = "$(echo "$shown" | sed 1d)" ]
done

grep -q 'class="became-safe"' poster.svg
