#!/bin/sh
# Proves proved.stet again with other block sizes, since a proof is only for the sizes that it sees.
# To try your own: slow/sizes.sh 1500
set -eu

[ $# -gt 0 ] || set -- 0 1 4096
work=$(mktemp -d)
trap 'rm -rf "$work"' EXIT
cp -R ./*.stet laws "$work"

for size in "$@"; do
  sed "s/^const block_size = .*/const block_size = $size/" proved.stet > "$work/proved.stet"
  grep -qx "const block_size = $size" "$work/proved.stet"
  echo "Blocks of $size bytes:"
  (cd "$work" && stet prove --thorough proved.stet)
done
