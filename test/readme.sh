#!/bin/sh
# Runs README.md's examples in a project of its own, with just the grant that README.md asks for.
# Inside this folder nothing needs a grant, so no other test would notice that users need another.
set -eu

package=$(pwd)
work=$(mktemp -d)
trap 'rm -rf "$work"' EXIT
cd "$work"

stet new . tool empty
stet add "$package" local/magazines
echo '  may use tasks' >> package.stet

run_example() {
  awk -v wanted="$1" '/^```/ { inside = /stet/ && ++seen == wanted; next } inside' \
    "$package/README.md" > src/main.stet
  stet run > output
}

run_example 1
for thread in 0 1 2 3; do
  echo "thread $thread: visits 1, idle bytes 4096"
done | diff - output

run_example 2
diff - output <<END
accepted 1000, declined 4000
total 1000, peak 2000
END

run_example 3
echo 'failed 2000, declined 0, total 8' | diff - output

run_example 4
diff - output <<END
allowance 4096, granted 2048
allowance 64, granted 64
END

run_example 5
echo '0 blocks are still out' | diff - output
