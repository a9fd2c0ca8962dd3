#!/bin/sh
# Runs the built program, $PROGRAM, on the largest orders, with a fault partway through.
set -e
. "$(dirname "$0")/helpers.sh"

# A cutter is out of touch for half of the largest order, and cuts none of it twice.
for contents in "$tiles" "$tile_set"; do
  "$PROGRAM" run - > out <<END
{"minutes": 3000, "cutters": [{"name": "A", "speed": 1000, "sheets": [{"name": "a", $board}]}],
 "orders": [{"name": "hall", "material": "oak", "due": 3000, $contents}],
 "faults": [{"at": 1, "node": "A", "kind": "offline", "minutes": 900}]}
END
  expect_line 'orders completed: 1 of 1'
  expect_line 'scrap: 0 pieces, 0.000 m2'
done

# The largest set fills its sheet, and is stopped halfway. As many more urgent parts leave it room.
"$PROGRAM" run - > out <<END
{"minutes": 4000, "kerf": 0, "inspections": [899],
 "cutters": [{"name": "A", "speed": 1000, "sheets": [
   {"name": "a", "material": "oak", "width": 2000, "height": 1000}, {"name": "b", $board}]}],
 "orders": [{"name": "hall", "material": "oak", "due": 4000, $tile_set},
            {"name": "rush", "material": "oak", "arrives": 898, "due": 899, $tiles}],
 "faults": [{"at": 898, "node": "A", "kind": "jam", "minutes": 1}]}
END
expect_line 'orders completed: 2 of 2'
expect_line 'scrap: 0 pieces, 0.000 m2'

# A late lot is given back and won again, and stays ahead of an order that can wait.
"$PROGRAM" run - > out <<END
{"minutes": 1900,
 "cutters": [{"name": "A", "speed": 1000, "sheets": [{"name": "a", $board}]},
             {"name": "B", "speed": 1000, "sheets": []}],
 "orders": [{"name": "hall", "material": "oak", "due": 10, $tiles},
            {"name": "stock", "material": "oak", "due": 9000,
             "parts": [{"name": "p", "width": 20, "height": 10, "count": 100}]}],
 "faults": [{"at": 0, "node": "B", "kind": "offline", "minutes": 20}]}
END
expect_line 'hall: completed at 30:33:54, late by 30:23:54'
