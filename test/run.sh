#!/bin/sh
# Runs the built program, $PROGRAM, on the example. It starts in an empty folder.
set -eu
example=$(dirname "$0")/../example
cp -R "$example/." .

"$PROGRAM" north south --schema schema.json --out merged
grep -qx 'companies,second,7,1' merged/ids.csv
grep -qx '3,1,design,blue' merged/tables/tags.csv

# A second run leaves the first one's output alone.
code=0
"$PROGRAM" south north --schema schema.json --out merged 2> err || code=$?
[ "$code" = 3 ]
grep -qx 'companies,second,7,1' merged/ids.csv

# The output can't get into an export by way of a link, or of the working folder.
ln -s north shortcut
refused() {
  message=$1
  shift
  code=0
  "$PROGRAM" "$@" 2> "$errors" || code=$?
  [ "$code" = 2 ]
  grep -q -e "$message" "$errors"
}
errors=$PWD/err
inside='--out has to be outside the export'
refused "$inside" north south --schema schema.json --out shortcut/new
refused "$inside" south shortcut --schema schema.json --out "$PWD/north/new"
(cd north && refused "$inside" . ../south --schema ../schema.json --out new)
diff -r north "$example/north"
diff -r south "$example/south"

# Nor can one folder be both exports by those ways, though a copy of it is another export.
same='are the same folder'
refused "$same" north shortcut --schema schema.json --out twice
refused "$same" shortcut/ "$PWD/north" --schema schema.json --out twice
(cd north && refused "$same" . ../shortcut --schema ../schema.json --out ../twice)
[ ! -e twice ]
cp -R north copy
"$PROGRAM" north copy --schema schema.json --out twice
