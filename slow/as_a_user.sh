#!/bin/sh
# Adds the package to a new program, and runs the README's example. Run it from the project's top.
# With nothing cached, `stet add` takes over a minute to check the package's proofs.
set -eu

package=$(pwd)
program=$(mktemp -d)
trap 'rm -rf "$program"' EXIT
cd "$program"

readme_block() {
  sed -n "/^\`\`\`$1\$/,/^\`\`\`\$/p" "$package/README.md" | sed '1d;$d'
}

stet new . tool empty
stet add "$package" race/overtakes
readme_block stet > src/main.stet
stet run src/main.stet > printed
readme_block text | diff - printed
