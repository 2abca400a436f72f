#!/bin/sh
# Runs each of README.md's examples as it's shown, with the built program, $PROGRAM. It starts in an
# empty folder.
set -e
project=$(dirname "$0")/..

mkdir examples tmp
cp "$project"/examples/* examples
ln -s "$PROGRAM" tmp/main
grep '^    tmp/main ' "$project/README.md" > commands
sh -ex commands

# Each example saves a map of its own.
[ "$(ls ./*.svg | wc -l)" -eq "$(wc -l < commands)" ]
