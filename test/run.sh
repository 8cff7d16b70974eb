#!/bin/sh
# Runs the built program, $PROGRAM, on the example. It starts in an empty folder.
set -eu
example=$(dirname "$0")/../example
cp -R "$example/." .

"$PROGRAM" north south --schema schema.json --out merged
grep -qx 'companies,second,7,1' merged/ids.csv
grep -qx '3,1,design,blue' merged/tables/tags.csv

# A second run leaves the first one's output alone.
code=0
"$PROGRAM" south north --schema schema.json --out merged 2> err || code=$?
[ "$code" = 3 ]
grep -qx 'companies,second,7,1' merged/ids.csv

# The output can't get into an export by way of a link, or of the working folder.
ln -s north shortcut
refused() {
  code=0
  "$PROGRAM" "$@" 2> "$errors" || code=$?
  [ "$code" = 2 ]
  grep -q -e '--out has to be outside the export' "$errors"
}
errors=$PWD/err
refused north south --schema schema.json --out shortcut/new
refused south shortcut --schema schema.json --out "$PWD/north/new"
(cd north && refused . ../south --schema ../schema.json --out new)
diff -r north "$example/north"
diff -r south "$example/south"
