#!/bin/sh
# No block has two owners only as long as the compiler refuses these programs. Dropping a `unique`,
# a `must finish` or an `internal` from the package would let one through, and break no other test.
set -eu

work=$(mktemp -d)
trap 'rm -rf "$work"' EXIT
cp -R ./*.stet laws "$work"
mkdir "$work/user"
cd "$work"

# Checks a program that has an open cache and one block, and then runs the given lines.
check() {
  cat > user/main.stet <<END
import magazines { Block, Cache, Depot, Settings }

locked port Buffers = Depot<8>

fn main() {
  with Buffers = Depot<8>.new(Settings { threads: 1, allowance: 16 }) {
    var cache = Cache.open(Buffers, 0)
    var block: Block<8> = cache.allocate(Buffers)
    block.bytes()[0] = 1
$(printf '    %s\n' "$@")
  }
}
END
  stet check user/main.stet > report 2>&1
}

give_up() {
  echo "$1"
  cat user/main.stet report
  exit 1
}

# The first argument is the compiler's code for the error, so that a typo here can't pass for it.
refuse() {
  code=$1
  shift
  if check "$@"; then give_up "This should have been refused:"; fi
  grep -q "^user/main.stet:.*error: $code:" report || give_up "This should have failed with $code:"
}

free='cache.free(Buffers, block)'
close='cache.close(Buffers)'

check "$free" "$close" || give_up "This should have been accepted:"

refuse use-after-move "$free" "$free" "$close"
refuse use-after-move "$free" 'block.bytes()[0] = 2' "$close"
refuse borrow-conflict 'edit bytes = block.bytes()' "$free" 'bytes[0] = 2' "$close"
refuse unmet-trait 'cache.free(Buffers, copy block)' "$free" "$close"
refuse not-public 'cache.free(Buffers, Block<8>.new())' "$close"
refuse not-finished "$free"
refuse use-after-move "$close" "$free"
refuse use-after-move "$close" "$close"
refuse not-public '_ = Buffers.open(0, none) catch _ { panic("open") }' "$close"
refuse private-field 'cache.ticket.thread = 1' "$close"
