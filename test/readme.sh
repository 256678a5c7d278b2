#!/bin/sh
# Runs each example in README.md, and compares what it prints with the block that follows it.
set -eu

dir=tmp/readme
rm -rf "$dir"
mkdir -p "$dir"

# Inside its own folder, the package is imported by its bare name.
awk -v dir="$dir" '
  /^```stet$/ { file = dir "/example" ++count ".stet"; next }
  /^```$/ { file = file == "" ? dir "/example" count ".expected" : ""; next }
  file != "" { sub("import local/", "import "); print > file }
' README.md

for example in "$dir"/*.stet; do
  stet run "$example" > "$dir/printed"
  diff "${example%.stet}.expected" "$dir/printed"
done
