#!/bin/sh
# Runs each of README.md's examples in a new project, and expects what its comments say it prints.
set -e
package=$PWD
work=$(mktemp -d)
trap 'rm -rf "$work"' EXIT

awk -v work="$work" '
  /^```$/ { file = "" }
  file { print > file }
  /^```stet$/ { file = work "/example" ++count }
' README.md

stet new "$work/reader" tool empty
cd "$work/reader"
stet add "$package" rhythm/fraction
rm -f src/*.tests
sed -e 's|^import fraction|import rhythm/fraction|' \
  -e 's|^import subdividing|import rhythm/fraction/subdividing|' \
  "$package/demo/rhythm.stet" > src/rhythm.stet

for example in "$work"/example*; do
  cp "$example" src/main.stet
  sed -n 's|.*Console\.print.*  // ||p' "$example" > "$work/shown"
  stet run src/main.stet > "$work/printed"
  diff "$work/shown" "$work/printed"
done
