#!/bin/sh
# Runs README.md's example as it's written, and compares what it prints.
set -eu

project=$(dirname "$0")/..
block() { sed -n "/^\`\`\`$1\$/,/^\`\`\`\$/p" "$project/README.md" | sed '1d;$d'; }
fewest() { "$PROGRAM" "$@"; }

cp -R "$project/example" .
eval "$(block sh)" > printed
block text > expected
sed -n '/^Plan 1/,$p' printed | diff expected -
