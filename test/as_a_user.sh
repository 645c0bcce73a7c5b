#!/bin/sh
# Adds the package to a new program, and runs the README's example. The tests can't see a mistake
# that only shows once the package is copied elsewhere, such as an import from the project's root.
set -eu

if ! command -v stet > /dev/null; then
  echo "stet isn't on the PATH" > "$SKIP_FILE"
  exit 0
fi

package=$(pwd)
program=$(mktemp -d)
trap 'rm -rf "$program"' EXIT
cd "$program"

readme_block() {
  sed -n "/^\`\`\`$1\$/,/^\`\`\`\$/p" "$package/README.md" | sed '1d;$d'
}

stet new . tool empty
stet add "$package" race/overtakes
readme_block stet > src/main.stet
stet run src/main.stet > printed
readme_block text | diff - printed
