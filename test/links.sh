#!/bin/sh
# No link that --out names lets the built program change a download.
set -eu

example=$(dirname "$0")/../example
mkdir downloads
cat "$example/downloads/january.csv" > downloads/january.csv
ln -s downloads/january.csv to-file
ln -s downloads to-folder
ln downloads/january.csv hard

check() {
  code=0
  "$PROGRAM" downloads --profile "$example/bank.profile" --out "$1" 2> err || code=$?
  [ "$code" = "$2" ]
  cmp downloads/january.csv "$example/downloads/january.csv"
  [ "$(ls downloads)" = january.csv ]
}

check to-file 2
check to-folder/january.csv 2
check to-folder/new.csv 2

# The history replaces this name, and leaves the file's other name alone.
check hard 0
