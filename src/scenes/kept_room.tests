// The room that a sheet keeps for the rest of a started set.
import server/scenarios
import ../geometry { Rect }
import ../main { outline_of, report_of, with_tool }
import ../shops { ada_alone, one_part, one_set, plate, ply_board }
import ../workshop { BoardPiece, Fault, Minutes, Part, Workshop }

// The four doors only just fit the birch, and the sign has a sheet of its own.
fn with_cabinet_and_sign(minutes: Minutes) -> Workshop {
  doors = Part { name: "door", width: 600, height: 600, count: 4 }
  ada_alone(
    [ply_board("birch", 1210, 1210), ply_board("small", 700, 700)],
    [one_set("cabinet", "doors", doors, 120), one_part("sign", plate(500, 500), 60)],
    minutes,
  )
}

fn with_two_doors_cut() -> Workshop {
  var shop = with_cabinet_and_sign(15)
  first = BoardPiece { part: "cabinet/doors/door#1", x: 0, y: 0, width: 600, height: 600 }
  shop.cutters[0].sheets[0].pieces = [
    first,
    BoardPiece { ..first, part: "cabinet/doors/door#2", y: 601 },
  ]
  shop
}

test "a set that a jam stopped keeps its room from a more urgent order" with scenarios {
  with_tool(() => {
    var shop = Workshop { ..with_cabinet_and_sign(25), inspections: [10] }
    shop.orders[1].arrives = 1
    shop.faults = [Fault { at: 8, node: "Ada", kind: :jam, minutes: 1 }]
    expect outline_of(report_of(shop)) == """
      0:00:02  Ada wins cabinet/doors
                 Ada offered 1.464 m2 new, done by 0:17:12
      0:01:02  Ada wins sign/plate
                 Ada offered 0.490 m2 new, done by 0:20:13
      0:08:00  Ada jams for 1 min
      0:08:00  cabinet/doors/door#2 was under the laser
      0:08:03  Ada wins sign/plate
                 Ada offered 0.490 m2 new, done by 0:12:30
      0:08:05  Ada wins cabinet/doors
                 Ada offered 0.000 m2 new, done by 0:20:50
      0:10:00  cabinet/doors/door#2 passes inspection

      cabinet: completed at 0:20:51, on time
      sign: completed at 0:12:31, on time

      orders completed: 2 of 2
      credited: 5 pieces, 1.690 m2
      scrap: 0 pieces, 0.000 m2
      awaiting inspection: 0 pieces, 0.000 m2
      new material: 1.954 m2
      packets lost: 0 of 320
      """
  })
}

test "a set from the last shift keeps its room from a more urgent order" with scenarios {
  with_tool(() => {
    expect outline_of(report_of(with_two_doors_cut())) == """
      0:00:02  Ada wins sign/plate
                 Ada offered 0.490 m2 new, done by 0:04:02
      0:00:04  Ada wins cabinet/doors
                 Ada offered 0.000 m2 new, done by 0:11:53

      cabinet: completed at 0:11:54, on time
      sign: completed at 0:03:34, on time

      orders completed: 2 of 2
      credited: 5 pieces, 1.690 m2
      scrap: 0 pieces, 0.000 m2
      awaiting inspection: 0 pieces, 0.000 m2
      new material: 0.490 m2
      packets lost: 0 of 191
      """
  })
}

test "a sheet keeps no room for a set whose rest doesn't fit it" with scenarios {
  with_tool(() => {
    var shop = with_two_doors_cut()
    shop.cutters[0].sheets[0].holes = [Rect { x: 900, y: 900, width: 50, height: 50 }]
    expect outline_of(report_of(shop)) == """
      0:00:02  Ada wins sign/plate
                 Ada offered 0.000 m2 new, done by 0:04:02

      cabinet: open, due at 2:00:00, 0 of 4 credited
        cabinet/doors: no cutter has offered room
      sign: completed at 0:03:34, on time

      orders completed: 1 of 2
      credited: 1 piece, 0.250 m2
      scrap: 0 pieces, 0.000 m2
      awaiting inspection: 0 pieces, 0.000 m2
      new material: 0.000 m2
      packets lost: 0 of 194
      """
  })
}

test "no room is kept to cut a doubtful piece again, so its set can lose its sheet" with scenarios {
  with_tool(() => {
    var shop = Workshop { ..with_cabinet_and_sign(20), inspections: [10] }
    shop.orders[0].sets[0].parts[0].count = 3
    shop.orders[1].arrives = 8
    shop.faults = [Fault { at: 6, node: "Ada", kind: :jam, minutes: 1 }]
    expect report_of(shop) == """
      == Timeline ==
      0:00:02  Ada wins cabinet/doors
                 Ada offered 1.464 m2 new, done by 0:13:02
      0:06:00  Ada jams for 1 min
      0:06:00  cabinet/doors/door#2 was under the laser
      0:06:03  Ada wins cabinet/doors
                 Ada offered 0.000 m2 new, done by 0:11:10
      0:08:02  Ada wins sign/plate
                 Ada offered 0.000 m2 new, done by 0:14:40
      0:10:00  cabinet/doors/door#2 fails inspection

      == Sheets ==
      birch at Ada: ply new sheet, 1210x1210
      AAAAAAAAAAAAAAACCCCCCCCCCCCCCC
      AAAAAAAAAAAAAAACCCCCCCCCCCCCCC
      AAAAAAAAAAAAAAACCCCCCCCCCCCCCC
      AAAAAAAAAAAAAAACCCCCCCCCCCCCCC
      AAAAAAAAAAAAAAACCCCCCCCCCCCCCC
      AAAAAAAAAAAAAAACCCCCCCCCCCCCCC
      AAAAAAAAAAAAAAACCCCCCCCCCCCCCC
      xxxxxxxxxxxxxxxDDDDDDDDDDDD...
      xxxxxxxxxxxxxxxDDDDDDDDDDDD...
      xxxxxxxxxxxxxxxDDDDDDDDDDDD...
      xxxxxxxxxxxxxxxDDDDDDDDDDDD...
      xxxxxxxxxxxxxxxDDDDDDDDDDDD...
      xxxxxxxxxxxxxxxDDDDDDDDDDDD...
      xxxxxxxxxxxxxxxDDDDDDDDDDDD...
      xxxxxxxxxxxxxxx...............
      A  cabinet/doors/door#1  600x600 at 0,0       good, not credited yet
      x  cabinet/doors/door#2  600x600 at 0,601     failed inspection
      C  cabinet/doors/door#3  600x600 at 601,0     good, not credited yet
      D  sign/plate            500x500 at 601,601   credited
      .  largest free area     108x609 at 1102,601

      == Orders ==
      cabinet: open, due at 2:00:00, 0 of 3 credited
        cabinet/doors: no cutter has offered room
      sign: completed at 0:14:41, on time

      == Scrap ==
      cabinet/doors/door#2 on birch, 600x600 at 0,601: failed inspection

      == Awaiting inspection ==
      none

      == Totals at 0:20:00 ==
      orders completed: 1 of 2
      credited: 1 piece, 0.250 m2
      scrap: 1 piece, 0.360 m2
      awaiting inspection: 0 pieces, 0.000 m2
      new material: 1.464 m2
      packets lost: 0 of 263

      """
  })
}
