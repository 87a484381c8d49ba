#!/bin/sh
# Runs the cases that have to hold over many seeds.
set -e
work=$(mktemp -d)
trap 'rm -rf "$work"' EXIT

stet build seeds/main.stet -o "$work/seeds"
"$work/seeds"
