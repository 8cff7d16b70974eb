#!/bin/sh
# Runs the built program, $PROGRAM, on the example. It starts in an empty folder.
set -eu
cp -R "$(dirname "$0")/../example/." .

"$PROGRAM" north south --schema schema.json --out merged
grep -qx 'companies,second,7,1' merged/ids.csv
grep -qx '3,1,design,blue' merged/tables/tags.csv

# A second run leaves the first one's output alone.
code=0
"$PROGRAM" south north --schema schema.json --out merged 2> err || code=$?
[ "$code" = 3 ]
grep -qx 'companies,second,7,1' merged/ids.csv
