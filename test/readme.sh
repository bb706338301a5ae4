#!/bin/sh
# Runs README.md's example in a new project. It has to print the comments on its lines that print.
set -eu

package=$PWD
scratch=$(mktemp -d)
trap 'rm -rf "$scratch"' EXIT

stet new "$scratch/example" tool empty
cd "$scratch/example"
stet add "$package" local/oneline
rm -f src/main.tests
sed -n '/^```stet$/,/^```$/p' "$package/README.md" | grep -v '^```' > src/main.stet
sed -n 's|.*Console\.print.*  // ||p' src/main.stet > "$scratch/expected"
stet run src/main.stet > "$scratch/printed"
diff "$scratch/expected" "$scratch/printed"
