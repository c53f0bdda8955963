#!/bin/sh
# Releases importer.stet as a program of its own. That proves the package's claims again, and takes
# less for granted than the package's own proof does. Run it from the package's folder.
set -eu

package=$PWD
work=$(mktemp -d)
trap 'rm -rf "$work"' EXIT

stet new "$work/game" tool empty
cd "$work/game"
stet add "$package" anim/clipshrink
sed 's#^import clipshrink#import anim/clipshrink#' "$package/slow/importer.stet" > src/main.stet
stet release
test "$(out/main)" = "0 breaches
1 placed
1 looped"
