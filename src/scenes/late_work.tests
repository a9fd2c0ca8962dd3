// What becomes of late work when a cutter that missed its call comes back.
import server/scenarios
import ../main { outline_of, report_of, section, with_tool }
import ../shops {
  ada_alone, ada_jams, one_part, ply_board, shelf, square, with_full_sheets, with_small_sheets,
}
import ../workshop { Board, Fault, Machine, Order, Part, Workshop }

const bram_is_off = Fault { at: 0, node: "Bram", kind: :power_cut, minutes: 10 }

test "late work moves to a cutter that comes back" with scenarios {
  with_tool(() => {
    jammed_shop = Workshop { ..with_full_sheets([shelf], 12), faults: [ada_jams(600), bram_is_off] }
    report = report_of(jammed_shop)
    expect section(report, "Orders") == "shelf: completed at 0:10:33, on time"
    expect section(report, "Scrap") == "none"

    many = Order { ..shelf, due: 40, parts: [Part { ..square, height: 100, count: 120 }] }
    busy = report_of(Workshop { ..with_full_sheets([many], 50), faults: [bram_is_off] })
    expect section(busy, "Orders").ends_with(", on time") and section(busy, "Scrap") == "none"
  })
}

test "work that was won on time stays when a cutter comes back" with scenarios {
  with_tool(() => {
    shop = Workshop { ..with_small_sheets([shelf], 25), faults: [ada_jams(20), bram_is_off] }
    report = report_of(shop)
    expect section(report, "Timeline") == """
      0:00:00  Ada jams for 20 min
      0:00:00  Bram loses power for 10 min
      0:00:32  Ada wins shelf/p
                 Ada offered 0.180 m2 new, done by 0:20:26
      0:05:03  desk has lost touch with Bram
      0:10:00  Bram restarts
      """
    expect section(report, "Orders") == "shelf: completed at 0:20:27, on time"
    expect report.ends_with("packets lost: 0 of 790\n")
  })
}

test "a late door keeps its turn when a cutter with no stock comes back" with scenarios {
  with_tool(() => {
    door = Part { name: "door", width: 500, height: 500, count: 2 }
    stock = one_part("stock", Part { ..door, name: "panel", count: 3 }, 60)
    var shop = ada_alone(
      [ply_board("birch", 1001, 500), Board { ..ply_board("board", 1502, 500), material: "mdf" }],
      [one_part("rush", door, 5), Order { ..stock, material: "mdf" }],
      20,
    )

    shop.cutters.push(Machine { name: "Bram", speed: 10, sheets: [] })
    shop.faults = [Fault { at: 0, node: "Bram", kind: :offline, minutes: 3 }]
    expect outline_of(report_of(shop)) == """
      0:00:00  Bram goes offline for 3 min
      0:00:32  Ada wins rush/door#1, rush/door#2
                 Ada offered 0.500 m2 new, done by 0:07:32 (late)
      0:00:34  Ada wins stock/panel#1, stock/panel#2, stock/panel#3
                 Ada offered 0.751 m2 new, done by 0:18:03
      0:03:05  Ada wins rush/door#2
                 Ada offered 0.000 m2 new, done by 0:07:33 (late)

      rush: completed at 0:07:34, late by 0:02:34
      stock: completed at 0:18:04, on time

      orders completed: 2 of 2
      credited: 5 pieces, 1.250 m2
      scrap: 0 pieces, 0.000 m2
      awaiting inspection: 0 pieces, 0.000 m2
      new material: 1.252 m2
      packets lost: 0 of 562
      """
  })
}
