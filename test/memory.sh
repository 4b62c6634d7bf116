#!/bin/sh
# Routine collections have to keep to the memory that README.md allows them.
set -e
work=$(mktemp -d)
trap 'rm -rf "$work"' EXIT
stet build bench/memory.stet -o "$work/memory"
"$work/memory" owner
