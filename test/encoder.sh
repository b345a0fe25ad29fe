#!/bin/sh
# Runs README.md's encoder as someone who copied it would, over other movements of its shaft.

set -eu
mkdir -p tmp
folder=$(mktemp -d tmp/encoder_XXXXXX)
trap 'rm -r "$folder"' EXIT

# Prints the one example that has a shaft.
example() {
  awk '/^```/ { if (code ~ /for shaft in/) printf "%s", code; code = ""; next }
    { code = code $0 "\n" }' README.md | sed 's|yours/glimpse|glimpse|'
}

# Expects the program on standard input to print just these positions.
expect_positions() {
  cat > "$folder/main.stet"
  stet run "$folder/main.stet" > "$folder/printed"
  printf '%s forward\n' "$@" | cmp - "$folder/printed"
}

# Expects the example to keep up with a shaft that's read at these positions.
expect_to_follow() {
  echo "$@" > "$folder/shaft.txt"
  {
    example | sed 's/for shaft in .* {/for shaft in shaft_text.words().filter_map(w => w.to_int()) {/'
    echo 'const shaft_text: [u8] = embed "shaft.txt"'
  } | expect_positions "$@"
}

for step in 2 3 4 5; do expect_to_follow $(seq 0 $step 4095); done
expect_to_follow 6 2000 2003

# This makes every move that's within reach, either way, from every position.
expect_to_follow $(awk 'BEGIN {
  for (from = 0; from < 4096; from++) {
    for (step = 0; step <= 5; step++) print from, (from + step) % 4096
  }
}')

example | expect_positions 4093 1 6
