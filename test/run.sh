#!/bin/sh
# Runs the built program, $PROGRAM, on large workshops. A run that fails its audit exits with 1.
set -e

expect_line() {
  grep -qxF -- "$1" out || { echo "expected '$1', but got:"; tail -n 7 out; exit 1; }
}

"$PROGRAM" invent --seed 3 --cutters 10 --orders 500 | "$PROGRAM" run - --svg sheets.svg > out
expect_line 'orders completed: 500 of 500'
tail -n 1 sheets.svg | grep -q '</svg>'

# The largest count of one part, loose and as a set, with a power cut halfway.
parts='"parts": [{"name": "tile", "width": 20, "height": 10, "count": 10000}]'
board='"material": "oak", "width": 3000, "height": 1500'
for contents in "$parts" "\"sets\": [{\"name\": \"floor\", $parts}]"; do
  "$PROGRAM" run - > out <<END
{"minutes": 3000, "network": {"loss_percent": 20},
 "cutters": [{"name": "A", "speed": 1000, "sheets": [{"name": "a", $board, "is_offcut": true}]},
             {"name": "B", "speed": 1000, "sheets": [{"name": "b", $board}]}],
 "orders": [{"name": "hall", "material": "oak", "due": 3000, $contents}],
 "faults": [{"at": 900, "node": "A", "kind": "power_cut"}]}
END
  expect_line 'credited: 10,000 pieces, 2.000 m2'
  expect_line 'awaiting inspection: 1 piece, 0.000 m2'
done
