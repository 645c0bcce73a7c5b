#!/bin/sh
# Adds the package to a new program, and runs the README's examples. Run it from the project's top.
# With nothing cached, `stet add` takes over a minute to check the package's proofs.
set -eu

package=$(pwd)
program=$(mktemp -d)
trap 'rm -rf "$program"' EXIT
cd "$program"

# Takes a language, and which of its blocks to print, from 1.
readme_block() {
  awk -v language="$1" -v wanted="$2" '
    /^```/ { inside = $0 == "```" language && ++count == wanted; next }
    inside
  ' "$package/README.md"
}

stet new . tool empty
stet add "$package" race/overtakes
for example in 1 2 3; do
  readme_block stet $example > src/main.stet
  stet run src/main.stet > printed
  readme_block text $example | diff - printed
done
