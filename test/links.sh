#!/bin/sh
# No link that --out names lets the built program change a download, or add a file to their folder.
# A link in that folder only stops the run if a profile is for it.
set -eu

example=$(dirname "$0")/../example
mkdir downloads
cat "$example/downloads/january.csv" > downloads/january.csv
ln -s downloads/january.csv to-file
ln -s downloads to-folder
ln -s downloads/new.csv to-new
ln -s to-new to-link
ln -s elsewhere.csv to-outside
ln downloads/january.csv hard

check() {
  code=0
  "$PROGRAM" downloads --profile "$example/bank.profile" --out "$1" 2> err || code=$?
  [ "$code" = "$2" ]
  cmp downloads/january.csv "$example/downloads/january.csv"
  [ "$(ls downloads)" = january.csv ]
}

check to-file 2
check to-folder/january.csv 2
check to-folder/new.csv 2
check to-new 2
check to-link 2
check to-outside 0
[ -s elsewhere.csv ]

# The history replaces this name, and leaves the file's other name alone.
check hard 0

# A link out of the folder is passed over if no profile is for its name.
echo statement > statement.pdf
ln -s ../statement.pdf downloads/s.pdf
"$PROGRAM" downloads --profile "$example/bank.profile" > out 2> err
grep -qxF "note: s.pdf wasn't read, since no profile is for that name" err
rm downloads/s.pdf

# Wherever such a link leads, it changes nothing but for that note.
cat "$example/bank.profile" > bank.profile
mkdir archive
"$PROGRAM" downloads --profile bank.profile > expected-out 2> summary
{ echo "note: s.pdf wasn't read, since no profile is for that name"; cat summary; } > expected-err
for target in ../statement.pdf "$PWD/statement.pdf" ../archive ../missing ../bank.profile .. . \
    s.pdf missing january.csv january.csv/below; do
  echo "s.pdf leads to $target"
  ln -s "$target" downloads/s.pdf
  "$PROGRAM" downloads --profile bank.profile > out 2> err
  diff expected-out out
  diff expected-err err
  rm downloads/s.pdf
done

# A link out of the folder is refused if a profile is for its name.
cat downloads/january.csv > outside.csv
for target in ../outside.csv "$PWD/outside.csv" ../archive ../bank.profile; do
  echo "s.csv leads to $target"
  ln -s "$target" downloads/s.csv
  code=0
  "$PROGRAM" downloads --profile bank.profile > out 2> err || code=$?
  [ "$code" = 2 ]
  [ ! -s out ]
  grep -qxF "error: downloads/s.csv: access is denied" err
  rm downloads/s.csv
done

# The profile isn't mentioned if it's in the folder, though a link to it is.
mv bank.profile downloads
ln -s bank.profile downloads/s.pdf
"$PROGRAM" downloads --profile downloads/bank.profile > out 2> err
diff expected-err err
