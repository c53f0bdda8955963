#!/bin/sh
# Ships each of README.md's examples as a user would, in a program of its own that adds this
# package, and expects it to print just what README.md shows.
set -eu

package=$PWD
work=$(mktemp -d)
trap 'rm -rf "$work"' EXIT

# Prints a fenced block of README.md, given its language and its number among those.
block() {
  awk -v fence="\`\`\`$1" -v wanted="$2" '
    $0 == "```" { is_inside = 0 }
    is_inside { print }
    $0 == fence { is_inside = ++count == wanted }
  ' "$package/README.md"
}

stet new "$work/game" tool empty
cd "$work/game"
stet add "$package" anim/clipshrink
for example in $(seq "$(grep -c '^```stet$' "$package/README.md")"); do
  block stet "$example" > src/main.stet
  stet release
  out/main > "$work/printed"
  block text "$example" | diff - "$work/printed"
done

test -s "$work/printed"
