#!/bin/sh
# Runs README.md's program, and compares what it prints with what's shown.
set -eu

mkdir -p tmp
caller=tmp/readme.stet
printed=tmp/readme.txt
trap 'rm -f "$caller" "$printed"' EXIT

# Prints the fenced block that's in this language.
block() { sed -n '/^```'"$1"'$/,/^```$/p' README.md | sed '1d;$d'; }

# Inside its own folder, the package is imported without a scope.
block stet | sed 's|^import village/|import |' > "$caller"
stet run "$caller" > "$printed"
block text | diff - "$printed"
