#!/bin/sh
# Runs README.md's examples as they're written, and compares what they print.
set -eu

project=$(dirname "$0")/..
blocks() { sed -n "/^\`\`\`$1\$/,/^\`\`\`\$/p" "$project/README.md" | grep -v '^```'; }
fewest() { "$PROGRAM" "$@"; }

cp -R "$project/example" .
eval "$(blocks sh)" > printed
blocks text | diff - printed
