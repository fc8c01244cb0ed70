#!/bin/sh
# README.md's examples run just as they're shown, in a new project.
set -e
export FACTORIES="$PWD"
scratch=$(mktemp -d)
trap 'rm -rf "$scratch"' EXIT
cd "$scratch"

# Saves each block by its language and its turn, as sh.1, stet.1, stet.2 and so on. A fragment isn't
# meant to run, so it's left out.
awk '/^```[a-z]+$/ { kind = substr($0, 4); file = kind "." ++count[kind]; next }
  /^```/ { file = "" }
  file { print > file }' "$FACTORIES/README.md"

. ./sh.1
mv "$scratch/stet.1" src/main.stet
stet run > printed
diff printed "$scratch/text.1"

for example in "$scratch"/stet.*; do
  cp "$example" src/example.tests
  stet test
done
