// What a run makes of the credits and the pieces that its file brings from earlier shifts.
import server/scenarios
import ../geometry { Rect }
import ../main { report_of, section, with_tool }
import ../shops { first_leaf, new_birch, shelf, short_shift, with_credits, with_strip }
import ../workshop { Board, BoardPiece, Fault, Order, Part, Workshop }

test "what was credited earlier isn't cut again, and counts only in its order" with scenarios {
  with_tool(() => {
    boards = Part { name: "board", width: 300, height: 200, count: 2 }
    rails = Part { name: "rail", width: 400, height: 50, count: 3 }
    orders: List<Order> = [
      Order { ..shelf, due: -30, parts: [boards], credited: ["shelf/board#1"] },
      Order {
        name: "rack",
        material: "oak",
        due: -75,
        parts: [rails],
        credited: ["rack/rail#1", "rack/rail#3"],
      },
    ]

    used = Board { ..new_birch, holes: [Rect { x: 0, y: 0, width: 300, height: 200 }] }
    var shop = short_shift(orders, [used], [])
    shop.cutters.truncate(1)
    report = report_of(shop)
    expect section(report, "Timeline") == """
      0:00:04  Ada wins shelf/board#2
                 Ada offered 0.000 m2 new, done by 0:01:04 (late)
      """
    expect section(report, "Orders") == """
      shelf: completed at 0:00:36, late by 0:30:36
      rack: open, due at -1:15:00, 2 of 3 credited
        rack/rail#2: no cutter has offered room
      """
    expect section(report, "Totals at 0:02:00") == """
      orders completed: 1 of 2
      credited: 1 piece, 0.060 m2
      scrap: 0 pieces, 0.000 m2
      awaiting inspection: 0 pieces, 0.000 m2
      new material: 0.000 m2
      packets lost: 0 of 32

      """
  })
}

test "a credited set counts all of its parts, and a wholly credited order is complete"
    with scenarios {
  with_tool(() => {
    expect section(report_of(with_credits(["box/side#2", "box/lid"])), "Orders") == """
      box: open, due at 0:30:00, 3 of 4 credited
        box/side#1: waiting for offers
      shelf: completed at 0:00:00, on time
      """
  })
}

test "a good piece is credited at once without its cutter, and a doubtful one passes from 75"
    with scenarios {
  with_tool(() => {
    orders: List<Order> = [
      Order { ..shelf, name: "door", parts: [Part { name: "panel", width: 300, height: 400 }] },
      Order { ..shelf, name: "tag", parts: [Part { name: "plate", width: 200, height: 100 }] },
    ]

    var shop = Workshop { ..with_strip([BoardPiece { ..first_leaf, part: "tag/plate" }]), orders }
    panel = BoardPiece { part: "door/panel", x: 0, y: 0, width: 400, height: 300, percent_cut: 75 }
    shop.cutters[0].sheets[0].pieces = [panel]
    shop.faults = [Fault { at: 0, node: "Bram", kind: :power_cut }]
    shop.inspections = [1]
    expect report_of(shop) == inspected_report

    shop.cutters[0].sheets[0].pieces[0].percent_cut = 74
    expect report_of(shop).contains("0:01:00  door/panel fails inspection\n")
  })
}

test "a started set is cut whole elsewhere if its own cutter is jammed for good" with scenarios {
  with_tool(() => {
    faults: List<Fault> = [Fault { at: 0, node: "Bram", kind: :jam }]
    report = report_of(Workshop { ..with_strip([first_leaf]), faults })
    expect section(report, "Timeline") == """
      0:00:00  Bram jams for good
      0:00:02  Ada wins chest/doors
                 Ada offered 0.720 m2 new, done by 0:01:16
      """
    expect section(report, "Orders") == "chest: completed at 0:00:48, on time"
    expect section(report, "Scrap") == "chest/doors/leaf#1 on strip, 200x100 at 0,0: surplus"
    expect section(report, "Totals at 0:02:00") == """
      orders completed: 1 of 1
      credited: 2 pieces, 0.040 m2
      scrap: 1 piece, 0.020 m2
      awaiting inspection: 0 pieces, 0.000 m2
      new material: 0.720 m2
      packets lost: 0 of 62

      """
  })
}

test "a started set is finished on its own sheet, which takes no new material" with scenarios {
  with_tool(() => {
    report = report_of(with_strip([first_leaf]))
    expect report.contains("Bram wins chest/doors\n           Bram offered 0.000 m2 new")
    expect report.contains("""
      A  chest/doors/leaf#1  200x100 at 0,0    credited
      B  chest/doors/leaf#2  200x100 at 202,0  credited
      """)
  })
}

test "good pieces count in the file's order, even if the desk has no power" with scenarios {
  with_tool(() => {
    spare = BoardPiece { ..first_leaf, part: "shelf/p", height: 200 }
    var shop = Workshop { ..with_strip([spare]), orders: [Order { ..shelf, arrives: 9 }] }
    shop.cutters[0].sheets[0].pieces = [BoardPiece { ..spare, x: 300 }, spare]
    shop.faults = [Fault { at: 0, node: "desk", kind: :power_cut }]
    report = report_of(shop)
    expect section(report, "Orders") == "shelf: completed at 0:00:00, on time"
    expect section(report, "Scrap") == """
      shelf/p on birch, 200x200 at 0,0: surplus
      shelf/p on strip, 200x200 at 0,0: surplus
      """
  })
}

test "a doubtful piece is waited for afresh, for half of the time to its deadline" with scenarios {
  with_tool(() => {
    doubtful = BoardPiece { ..first_leaf, part: "shelf/p", height: 200, percent_cut: 99 }
    (due, time) = each((6, "0:03:02"), (0, "0:00:02"), (-6, "0:00:02"))
    report =
      report_of(Workshop { ..with_strip([doubtful]), minutes: 4, orders: [Order { ..shelf, due }] })
    expect report.starts_with("== Timeline ==\n{time}  Bram wins shelf/p\n")
    expect section(report, "Awaiting inspection")
      == "shelf/p on strip, 200x200 at 0,0: awaiting inspection"
  })
}

const inspected_report = """
  == Timeline ==
  0:00:00  Bram loses power for good
  0:01:00  door/panel passes inspection

  == Sheets ==
  birch at Ada: ply offcut, 1200x600
  AAAAAAAAAAAAAAAAAAAA........................................
  AAAAAAAAAAAAAAAAAAAA........................................
  AAAAAAAAAAAAAAAAAAAA........................................
  AAAAAAAAAAAAAAAAAAAA........................................
  AAAAAAAAAAAAAAAAAAAA........................................
  AAAAAAAAAAAAAAAAAAAA........................................
  AAAAAAAAAAAAAAAAAAAA........................................
  AAAAAAAAAAAAAAAAAAAA........................................
  ............................................................
  ............................................................
  ............................................................
  ............................................................
  ............................................................
  ............................................................
  ............................................................
  A  door/panel         400x300 at 0,0    credited
  .  largest free area  798x600 at 402,0

  strip at Bram: ply offcut, 600x200
  AAAAAAAAAAAAAAAAAAAA........................................
  AAAAAAAAAAAAAAAAAAAA........................................
  AAAAAAAAAAAAAAAAAAAA........................................
  AAAAAAAAAAAAAAAAAAAA........................................
  AAAAAAAAAAAAAAAAAAAA........................................
  ............................................................
  ............................................................
  ............................................................
  ............................................................
  ............................................................
  A  tag/plate          200x100 at 0,0    credited
  .  largest free area  398x200 at 202,0

  == Orders ==
  door: completed at 0:01:01, on time
  tag: completed at 0:00:00, on time

  == Scrap ==
  none

  == Awaiting inspection ==
  none

  == Totals at 0:02:00 ==
  orders completed: 2 of 2
  credited: 2 pieces, 0.140 m2
  scrap: 0 pieces, 0.000 m2
  awaiting inspection: 0 pieces, 0.000 m2
  new material: 0.000 m2
  packets lost: 0 of 88

  """
