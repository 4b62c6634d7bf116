#!/bin/sh
# Routine collections have to keep to the memory that README.md allows them. This runs the
# loads that memory.stet leaves out when it runs by itself.
set -e
work=$(mktemp -d)
trap 'rm -rf "$work"' EXIT
stet build test/memory.stet -o "$work/memory"
for load in owner_of_tables holders returned_holders dying_holders cells bare_cells bare; do
  "$work/memory" $load
done
