#!/bin/sh
# Follows README.md: runs its commands and its examples, and expects what it says that they print.
set -e
package=$PWD
folder=$(mktemp -d)
trap 'rm -rf "$folder"' EXIT

# Prints README.md's nth fenced block in this language.
block() {
  awk -v fence="\`\`\`$1" -v wanted="$2" '
    /^```/ { is_inside = ($0 == fence && ++seen == wanted); next }
    is_inside' "$package/README.md"
}

cd "$folder"
ln -s "$package" guard_door
eval "$(block sh 1)"

for example in 1 2; do
  block stet $example > src/main.stet
  stet run > printed
  block text $example | diff - printed
done

cd "$package"
stet run demo/main.stet | grep -q "drive runs"
