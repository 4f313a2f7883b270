#!/bin/sh
# Tries the built program, $PROGRAM, on a real file and on a full disk. It runs in an empty folder.
set -eu

cat > plan <<'END'
school Gulu
school Lira
stick red 1MB
day 1 edit Gulu maps 300KB
day 2 trip red Gulu Lira Gulu
END
"$PROGRAM" plan > out
grep -qxF '    Gulu#1  maps  300KB  no word from Lira' out

if [ -w /dev/full ]; then
  code=0
  "$PROGRAM" plan > /dev/full 2> err || code=$?
  [ "$code" = 3 ]
  grep -qF 'the output is incomplete' err
fi
