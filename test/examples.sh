#!/bin/sh
# Runs each of README.md's examples as it's shown, and expects what its comments say that it prints.

set -eu
mkdir -p tmp
folder=$(mktemp -d tmp/examples_XXXXXX)
trap 'rm -r "$folder"' EXIT

awk -v folder="$folder" '
  /^```stet/ { file = folder "/example_" ++count ".stet"; next }
  /^```/ { file = "" }
  file { sub("yours/glimpse", "glimpse"); print > file }' README.md

# A comment after a print gives its lines, with commas between them.
for example in "$folder"/*.stet; do
  sed -n 's|.*Console\.print(.*  // ||p' "$example" |
    awk '{ gsub(", ", "\n"); print }' > "$folder/said"
  stet run "$example" > "$folder/printed"
  diff "$folder/said" "$folder/printed"
done
