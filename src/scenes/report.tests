// What the report says.
import server/scenarios
import ../main { report_of, section, with_tool }
import ../shops { handover, one_part, plate, shelf, side, with_box, with_full_sheets }
import ../workshop { MatchedSet, Order, Workshop }

test "the whole report of a small handover" with scenarios {
  with_tool(() => {
    expect report_of(handover()).cut_last(' ').0 == handover_report
  })
}

test "a late order says how late it was" with scenarios {
  with_tool(() => {
    var shop = handover()
    shop.orders[0].due = 0
    shop.faults[0].at = 9
    expect report_of(shop).contains("box: completed at 0:02:34, late by 0:02:34")
  })
}

test "a workshop with no cutters leaves its orders open" with scenarios {
  with_tool(() => {
    shop = Workshop { minutes: 1, cutters: [], orders: [one_part("tag", plate(1, 1), due: 1)] }
    expect report_of(shop).contains("tag/plate: waiting for offers")
  })
}

test "a negative deadline prints with one sign" with scenarios {
  with_tool(() => {
    (due, time) = each((-1, "-0:01:00"), (-75, "-1:15:00"), (-1_000_000, "-16666:40:00"))
    report = report_of(with_full_sheets([Order { ..shelf, due }], 0))
    expect report.contains("shelf: open, due at {time}, 0 of 1 credited")
  })
}

test "an order and its sets may each have a part of the same name" with scenarios {
  with_tool(() => {
    left = MatchedSet { name: "left", parts: [side] }
    report = report_of(with_box([side], [left, MatchedSet { ..left, name: "right" }]))
    expect report.contains("""
      A  box/left/side      100x100 at 0,0    credited
      B  box/right/side     100x100 at 0,101  credited
      C  box/side           100x100 at 101,0  credited
      """)
    expect section(report, "Orders") == "box: completed at 0:00:58, on time"
    expect report.ends_with("packets lost: 0 of 88\n")
  })
}

const handover_report = """
  == Timeline ==
  0:00:02  Ann wins box/slat#1, box/slat#2, box/slat#3
             Ann offered 0.000 m2 new, done by 0:03:02
             Bo offered 0.024 m2 new, done by 0:03:02
  0:01:00  Ann jams for good
  0:01:00  box/slat#2 was under the laser
  0:01:03  Bo wins box/slat#3
             Bo offered 0.024 m2 new, done by 0:02:23

  == Sheets ==
  strip at Ann: oak offcut, 600x20
  AAAAAAAAAAAAAAAAAA??????????????????........................
  A  box/slat#1         180x20 at 0,0    credited
  ?  box/slat#2         180x20 at 180,0  awaiting inspection
  .  largest free area  240x20 at 360,0

  full at Bo: oak new sheet, 600x40
  AAAAAAAAAAAAAAAAAA..........................................
  ............................................................
  A  box/slat#3         180x20 at 0,0    credited
  .  largest free area  420x40 at 180,0

  == Orders ==
  box: open, due at 0:30:00, 2 of 3 credited
    box/slat#2: waiting for inspection

  == Scrap ==
  none

  == Awaiting inspection ==
  box/slat#2 on strip, 180x20 at 180,0: awaiting inspection

  == Totals at 0:05:00 ==
  orders completed: 0 of 1
  credited: 2 pieces, 0.007 m2
  scrap: 0 pieces, 0.000 m2
  awaiting inspection: 1 piece, 0.004 m2
  new material: 0.024 m2
  packets lost: 0 of
  """
