#!/bin/sh
# Runs README.md's example as a user would, and checks that it prints what README.md shows.
set -eu
package=$PWD
folder=$(mktemp -d)
trap 'rm -rf "$folder"' EXIT

# Prints the block of README.md that's in this language.
block() { sed -n "/^\`\`\`$1\$/,/^\`\`\`\$/p" "$package/README.md" | sed '1d;$d'; }

cd "$folder"
mkdir src
cp "$package/package.stet" .
block stet > src/main.stet
block text > expected
stet add "$package" team/findings
stet run src/main.stet > printed
diff expected printed
