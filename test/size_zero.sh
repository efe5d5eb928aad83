#!/bin/sh
# Proves the laws for blocks with no bytes. With a third size, test/sizes.sh would take over a minute.
exec test/sizes.sh 0
