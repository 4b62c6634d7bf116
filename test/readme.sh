#!/bin/sh
# README.md's example has to run as it's shown, in a program that imports the package, and print
# what README.md says that it does.
set -e
package=$(pwd)
work=$(mktemp -d)
trap 'rm -rf "$work"' EXIT

# Prints README.md's one block that's marked with this language.
block() { sed -n "/^\`\`\`$1\$/,/^\`\`\`\$/p" "$package/README.md" | grep -v '^```'; }

cd "$work"
stet new log tool empty
cd log
stet add "$package" closet/bookmark
block stet > src/main.stet
stet run > "$work/output"
block text | diff - "$work/output"
