#!/bin/sh
# Runs README.md's example in a project of its own, with just the grant that README.md asks for.
# Inside this folder nothing needs a grant, so no other test would notice that users need another.
set -eu

package=$(pwd)
work=$(mktemp -d)
trap 'rm -rf "$work"' EXIT
cd "$work"

stet new . tool empty
stet add "$package" local/magazines
echo '  may use tasks' >> package.stet
awk '/^```/ { inside = /stet/; next } inside' "$package/README.md" > src/main.stet

stet run > output
for thread in 0 1 2 3; do
  grep -x "thread $thread: visits 1, idle bytes 4096" output
done
