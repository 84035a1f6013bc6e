#!/bin/sh
# Releases each program in README.md, which has to print the block of text that follows it.
. test/support/release.sh

# Takes a language and a number, and prints that block of README.md.
block() {
  awk -v fence="\`\`\`$1" -v wanted="$2" '
    /^```/ { inside = ($0 == fence && ++seen == wanted); next }
    inside
  ' "$package/README.md"
}

count=$(grep -c '^```stet$' "$package/README.md")
for number in $(seq "$count"); do
  block stet "$number" > src/main.stet
  block text "$number" | expect_release_prints
done
