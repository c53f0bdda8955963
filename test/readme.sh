#!/bin/sh
# Ships README.md's example as a user would: in a program of its own, which adds this package.
set -eu

package=$PWD
work=$(mktemp -d)
trap 'rm -rf "$work"' EXIT

stet new "$work/game" tool empty
cd "$work/game"
stet add "$package" anim/clipshrink
sed -n '/^```stet$/,/^```$/p' "$package/README.md" | grep -v '^```' > src/main.stet
stet release
out/main | grep 'bytes, and the knee at frame 100 is'
out/main | grep 'The hips are 2.00 m along'
out/main | grep 'The toe is 2.[0-9][0-9] m along'
out/main | grep 'The ends match: true'
