#!/bin/sh
# Runs each example in the README, and checks that its comments show the lines that it prints.
set -e
mkdir -p tmp
folder=$(mktemp -d tmp/readme.XXXXXX)
trap 'rm -rf "$folder"' EXIT
awk -v folder="$folder" '
  /^```stet/ { file = folder "/example" ++count ".stet"; next }
  /^```/ { file = "" }
  file { sub("local/standing", "standing"); print > file }
' README.md

for example in "$folder"/example*.stet; do
  stet run "$example" > "$folder/printed"
  test -s "$folder/printed"
  while IFS= read -r line; do
    if ! grep -q -F -e "// $line" "$example"; then
      echo "an example in the README prints a line that it doesn't show: $line"
      exit 1
    fi
  done < "$folder/printed"
  cat "$folder/printed"
done
