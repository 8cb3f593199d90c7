#!/bin/sh
# Runs the README's example in a new project, as a user would, and expects the output that it shows.
set -eu

package=$PWD
project=$(mktemp -d)
trap 'rm -rf "$project"' EXIT

# Prints the README's first code block in this language.
block() {
  awk -v fence='```'"$1" 'inside && /^```/ { exit } inside; $0 == fence { inside = 1 }' \
    "$package/README.md"
}

cd "$project"
stet new example tool empty
cd example
stet add "$package" local/membership
block stet > src/main.stet
stet run src/main.stet > ../printed
block text | diff - ../printed
