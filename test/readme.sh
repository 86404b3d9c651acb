#!/bin/sh
# Runs README.md's example, and compares what it prints with what README.md shows.
set -eu

block() { sed -n "/^\`\`\`$1\$/,/^\`\`\`\$/p" README.md | sed '1d;$d'; }

folder=tmp/readme
mkdir -p "$folder"
trap 'rm -r "$folder"' EXIT

# Inside its own project, the package is imported by its bare name.
block stet | sed 's|^import local/|import |' > "$folder/main.stet"
stet run "$folder/main.stet" > "$folder/printed.txt"
block text | diff - "$folder/printed.txt"
