#!/bin/sh
# Runs the cases that have to hold over many seeds.
set -e
work=$(mktemp -d)
trap 'rm -rf "$work"' EXIT

stet build tests/many_seeds/main.stet -o "$work/many_seeds"
"$work/many_seeds"
