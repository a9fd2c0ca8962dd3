#!/bin/sh
# Runs the built program, $PROGRAM, on large workshops from one shift to the next.
set -e
. "$(dirname "$0")/helpers.sh"

# The largest count of one part, loose and as a set. The first shift ends in the 5,455th piece, which
# fails the next one's inspection.
for contents in "$tiles" "$tile_set"; do
  "$PROGRAM" run - --next second.json > out <<END
{"minutes": 1000, "inspections": [1001],
 "cutters": [{"name": "A", "speed": 1000, "sheets": [{"name": "a", $board}]}],
 "orders": [{"name": "hall", "material": "oak", "due": 3000, $contents}]}
END
  "$PROGRAM" run second.json --next third.json > out
  expect_line 'orders completed: 1 of 1'
  expect_line 'scrap: 1 piece, 0.000 m2'
  [ "$(grep -c '{"x": ' third.json)" = 10001 ]
  "$PROGRAM" run third.json > out
  expect_line 'orders completed: 0 of 0'
done

# A large set's pieces, with its last one first. That took minutes when each piece started a search.
pieces=$(awk 'BEGIN {
  for (at = 0; at < 10000; at++) {
    printf "%s{\"part\": \"hall/floor/tile#%d\", \"x\": %d, \"y\": %d, \"width\": 20, \"height\": 10}\n",
      at ? "," : "", at ? at : 10000, 21 * int(at / 130), 11 * (at % 130)
  }
}')

timeout 30 "$PROGRAM" run - > out <<END
{"cutters": [{"name": "A", "speed": 1000, "sheets": [{"name": "a", $board, "pieces": [$pieces]}]}],
 "orders": [{"name": "hall", "material": "oak", "due": 0, $tile_set}]}
END
expect_line 'hall: completed at 0:00:00, on time'

# Each of 500 orders is completed in just one of five shifts.
"$PROGRAM" invent --seed 3 --cutters 10 --orders 500 |
  sed 's/^  "minutes": 1120,/  "minutes": 224,/' > 1.json
for shift in 1 2 3 4 5; do
  "$PROGRAM" run "$shift.json" --next "$((shift + 1)).json"
done > out
expect_line '== Totals at 3:44:00 =='
[ "$(grep -c ': completed at ' out)" = 500 ]
grep -qF '"orders": []' 6.json

# Discarding at the end of the first of those shifts takes just the listed sheets out of its file.
"$PROGRAM" run 1.json --next kept.json --min-offcut 200 > out
sed -n '/^== Discarded ==$/,/^$/s/ at .*//p' out > listed
sheet_names() { sed -n 's/^ *{"name": "\([^"]*\)", "material": "[a-z]*", "width".*/\1/p' "$1"; }
sheet_names kept.json > kept
sheet_names 2.json | grep -vxFf kept | cmp - listed
[ -s listed ]

# 20,000 scattered holes, and room for the square only at the far edge. Listing all the gaps among
# them would take many minutes.
holes=$(awk 'BEGIN {
  for (at = 1; at < 20000; at++) {
    printf "{\"x\": %d, \"y\": %d, \"width\": 5, \"height\": 5},\n", at * 7919 % 899990, at * at % 999983
  }
}')

cat > riddled.json <<END
{"minutes": 1, "orders": [], "cutters": [{"name": "A", "speed": 1, "sheets": [
  {"name": "a", "material": "oak", "width": 1000000, "height": 1000000,
   "holes": [$holes {"x": 899994, "y": 0, "width": 5, "height": 1000000}]}]}]}
END
timeout 20 "$PROGRAM" run riddled.json --next kept.json --min-offcut 100000 > out
[ "$(grep -c '{"x": ' kept.json)" = 20000 ]
timeout 20 "$PROGRAM" run riddled.json --next kept.json --min-offcut 100001 > out
expect_line 'a at A: oak, 1000000x1000000'
