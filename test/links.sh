#!/bin/sh
# No link that --out names lets the built program change a download, or add a file to their folder.
# A link in that folder only stops the run if a profile is for it.
set -eu

example=$(dirname "$0")/../example
mkdir downloads
cat "$example/downloads/january.csv" > downloads/january.csv
ln -s downloads/january.csv to-file
ln -s downloads to-folder
ln -s downloads/new.csv to-new
ln -s to-new to-link
ln -s elsewhere.csv to-outside
ln downloads/january.csv hard

check() {
  code=0
  "$PROGRAM" downloads --profile "$example/bank.profile" --out "$1" 2> err || code=$?
  [ "$code" = "$2" ]
  cmp downloads/january.csv "$example/downloads/january.csv"
  [ "$(ls downloads)" = january.csv ]
}

check to-file 2
check to-folder/january.csv 2
check to-folder/new.csv 2
check to-new 2
check to-link 2
check to-outside 0
[ -s elsewhere.csv ]

# The history replaces this name, and leaves the file's other name alone.
check hard 0

# A link out of the folder is passed over if no profile is for its name.
echo statement > statement.pdf
ln -s ../statement.pdf downloads/s.pdf
"$PROGRAM" downloads --profile "$example/bank.profile" > out 2> err
grep -qxF "note: s.pdf wasn't read, since no profile is for that name" err
