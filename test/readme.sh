#!/bin/sh
# Runs README.md's examples in a program that imports this package, as a new user would.
set -eu

package=$PWD
work=$(mktemp -d)
trap 'rm -rf "$work"' EXIT
cd "$work"
stet new reader tool empty
cd reader
stet add "$package" local/cleancuts

# Prints the README's code blocks that are marked with this word.
blocks() {
  sed -n "/^\`\`\`$1\$/,/^\`\`\`\$/p" "$package/README.md" | grep -v '^```'
}

blocks stet >src/main.stet
blocks text >"$work/expected"
stet test
stet run src/main.stet >"$work/printed"
diff "$work/expected" "$work/printed"
