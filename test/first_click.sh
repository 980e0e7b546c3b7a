#!/bin/sh
# Follows README.md's steps to a first click, and checks that its example prints what it says.
set -eu
package=$PWD
folder=$(mktemp -d)
trap 'rm -rf "$folder"' EXIT

cd "$folder"
stet new hello tool empty
cd hello
stet add "$package" input/dwell
awk '/^```stet/ { inside = 1; next } inside && /^```/ { exit } inside' "$package/README.md" \
  > src/main.stet
printed=$(stet run)
echo "It printed: $printed"
[ "$printed" = "$(sed -n 's/.*`stet run` then prints `\(.*\)`.*/\1/p' "$package/README.md")" ]
[ -n "$printed" ]
