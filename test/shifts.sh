#!/bin/sh
# Runs the built program, $PROGRAM, on large workshops from one shift to the next.
set -e

expect_line() {
  grep -qxF -- "$1" out || { echo "expected '$1', but got:"; tail -n 7 out; exit 1; }
}

# The largest count of one part, loose and as a set. The first shift ends in the 5,455th piece, which
# fails the next one's inspection.
parts='"parts": [{"name": "tile", "width": 20, "height": 10, "count": 10000}]'
board='"name": "a", "material": "oak", "width": 3000, "height": 1500'
for contents in "$parts" "\"sets\": [{\"name\": \"floor\", $parts}]"; do
  "$PROGRAM" run - --next second.json > out <<END
{"minutes": 1000, "inspections": [1001],
 "cutters": [{"name": "A", "speed": 1000, "sheets": [{$board}]}],
 "orders": [{"name": "hall", "material": "oak", "due": 3000, $contents}]}
END
  "$PROGRAM" run second.json --next third.json > out
  expect_line 'orders completed: 1 of 1'
  expect_line 'scrap: 1 piece, 0.000 m2'
  [ "$(grep -c '{"x": ' third.json)" = 10001 ]
  "$PROGRAM" run third.json > out
  expect_line 'orders completed: 0 of 0'
done

# A large set's pieces, with its last one first. That took minutes when each piece started a search.
pieces=$(awk 'BEGIN {
  for (at = 0; at < 10000; at++) {
    printf "%s{\"part\": \"hall/floor/tile#%d\", \"x\": %d, \"y\": %d, \"width\": 20, \"height\": 10}\n",
      at ? "," : "", at ? at : 10000, 21 * int(at / 130), 11 * (at % 130)
  }
}')

timeout 30 "$PROGRAM" run - > out <<END
{"cutters": [{"name": "A", "speed": 1000, "sheets": [{$board, "pieces": [$pieces]}]}],
 "orders": [{"name": "hall", "material": "oak", "due": 0, "sets": [{"name": "floor", $parts}]}]}
END
expect_line 'hall: completed at 0:00:00, on time'

# Each of 500 orders is completed in just one of five shifts.
"$PROGRAM" invent --seed 3 --cutters 10 --orders 500 |
  sed 's/^  "minutes": 1120,/  "minutes": 224,/' > 1.json
for shift in 1 2 3 4 5; do
  "$PROGRAM" run "$shift.json" --next "$((shift + 1)).json"
done > out
expect_line '== Totals at 3:44:00 =='
[ "$(grep -c ': completed at ' out)" = 500 ]
grep -qF '"orders": []' 6.json
