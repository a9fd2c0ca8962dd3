#!/bin/sh
# Runs the built program, $PROGRAM, on large workshops. A run that fails its audit exits with 1.
set -e
. "$(dirname "$0")/helpers.sh"

"$PROGRAM" invent --seed 3 --cutters 10 --orders 500 | "$PROGRAM" run - --svg sheets.svg > out
expect_line 'orders completed: 500 of 500'
tail -n 1 sheets.svg | grep -q '</svg>'

# The largest count of one part, loose and as a set, with a power cut halfway.
for contents in "$tiles" "$tile_set"; do
  "$PROGRAM" run - > out <<END
{"minutes": 3000, "network": {"loss_percent": 20},
 "cutters": [{"name": "A", "speed": 1000, "sheets": [{"name": "a", $board, "is_offcut": true}]},
             {"name": "B", "speed": 1000, "sheets": [{"name": "b", $board}]}],
 "orders": [{"name": "hall", "material": "oak", "due": 3000, $contents}],
 "faults": [{"at": 900, "node": "A", "kind": "power_cut"}]}
END
  expect_line 'credited: 10,000 pieces, 2.000 m2'
  expect_line 'awaiting inspection: 1 piece, 0.000 m2'
done

# A set that only just doesn't fit, among holes that were placed to make the search slow. It's called
# for all day, which would take well over a minute if it were searched for each time.
timeout 10 "$PROGRAM" run - > out <<END
{"minutes": 1440, "kerf": 2,
 "cutters": [{"name": "A", "speed": 50, "sheets": [
   {"name": "a", "material": "oak", "width": 1200, "height": 800, "holes": [
     {"x": 566, "y": 490, "width": 43, "height": 18}, {"x": 413, "y": 459, "width": 25, "height": 179},
     {"x": 459, "y": 489, "width": 1, "height": 21}, {"x": 402, "y": 81, "width": 43, "height": 1},
     {"x": 702, "y": 24, "width": 7, "height": 1}]}]}],
 "orders": [{"name": "chest", "material": "oak", "due": 60, "sets": [{"name": "box", "parts": [
   {"name": "a", "width": 316, "height": 364}, {"name": "b", "width": 329, "height": 307},
   {"name": "c", "width": 338, "height": 323}, {"name": "d", "width": 315, "height": 329},
   {"name": "e", "width": 697, "height": 302}]}]}]}
END
expect_line '  chest/box: no cutter has offered room'

# The call for a large order is sent every two seconds, all day, to cutters that will never answer.
# That would take over a minute if each packet had its own copy of the order.
cutters='' faults=''
for name in B C D E F G H I J K; do
  cutters="$cutters, {\"name\": \"$name\", \"speed\": 1, \"sheets\": []}"
  faults="$faults${faults:+, }{\"at\": 0, \"node\": \"$name\", \"kind\": \"power_cut\"}"
done

timeout 20 "$PROGRAM" run - > out <<END
{"minutes": 1440, "faults": [$faults],
 "cutters": [{"name": "A", "speed": 1000, "sheets": [{"name": "a", $board}]}$cutters],
 "orders": [{"name": "hall", "material": "oak", "due": 3000, $tiles}]}
END
expect_line 'hall: open, due at 50:00:00, 7851 of 10000 credited'

# The largest count of a part that nobody has stock for costs the next order just one call.
pair="{\"name\": \"A\", \"speed\": 1000, \"sheets\": [{\"name\": \"a\", $board}]},
      {\"name\": \"B\", \"speed\": 1000, \"sheets\": [{\"name\": \"b\", $board}]}"
"$PROGRAM" run - > out <<END
{"cutters": [$pair],
 "orders": [{"name": "hall", "material": "teak", "due": 20, $tiles},
            {"name": "sign", "material": "oak", "due": 30, "parts": [{"name": "p", "width": 9, "height": 9}]}]}
END
expect_line '0:00:04  A wins sign/p'

# As many parts are won late, one by one, by two jammed cutters. They all move when a third is back.
"$PROGRAM" run - > out <<END
{"minutes": 2700, "cutters": [$pair, {"name": "C", "speed": 1000, "sheets": [{"name": "c", $board}]}],
 "orders": [{"name": "hall", "material": "oak", "due": 2700, $tiles}],
 "faults": [{"at": 0, "node": "A", "kind": "jam", "minutes": 5000},
            {"at": 0, "node": "C", "kind": "jam", "minutes": 5000},
            {"at": 0, "node": "B", "kind": "power_cut", "minutes": 720}]}
END
grep -q '^hall: completed at .*, on time$' out
expect_line 'scrap: 0 pieces, 0.000 m2'

# Neither output can replace the workshop file, by whichever names the two are given.
"$PROGRAM" invent > shop.json
cp shop.json kept.json
ln -s shop.json soft.json
ln shop.json hard.json
for input in shop.json soft.json hard.json -; do
  for output in shop.json soft.json hard.json; do
    for option in --svg --next; do
      status=0
      "$PROGRAM" run "$input" "$option" "$output" < shop.json > out 2>&1 || status=$?
      cmp shop.json kept.json
      expect_line "recut: $option would replace the workshop file"
      [ "$status" = 2 ]
    done
  done
done

# Nor can the next file replace the picture, even through a link to a file that isn't there yet.
ln -s new.svg link.svg
for outputs in '--svg new.svg --next link.svg' '--svg link.svg --next new.svg'; do
  rm -f new.svg
  status=0
  "$PROGRAM" run shop.json $outputs > out 2>&1 || status=$?
  expect_line 'recut: --next would replace the picture'
  [ "$status" = 2 ]
  tail -n 1 new.svg | grep -q '</svg>'
done

# Another file can be replaced.
"$PROGRAM" run - --svg kept.json < shop.json > out
expect_line 'orders completed: 8 of 8'
tail -n 1 kept.json | grep -q '</svg>'
