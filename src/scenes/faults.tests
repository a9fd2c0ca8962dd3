// The whole report of a small order, for each way that its work is interrupted.
import server/scenarios
import ../main { report_of, with_tool }
import ../shops { ada_alone, one_part, one_set, ply_board, ply_offcut }
import ../workshop { Fault, Machine, Minutes, Order, Part, Weather, Workshop }

const tiles = Part { name: "tile", width: 100, height: 100, count: 3 }

// Ada wins at first, since she has an offcut and Bram has only a new sheet.
fn with_order(take order: Order, minutes: Minutes) -> Workshop {
  var shop = ada_alone([ply_offcut("strip", 600, 100)], [order], minutes)
  shop.cutters.push(Machine { name: "Bram", speed: 10, sheets: [ply_board("birch", 600, 200)] })
  shop
}

test "a set whose doubtful piece fails is recalled, and cut whole by another cutter"
    with scenarios {
  with_tool(() => {
    var shop = with_order(one_set("box", "lid", tiles, due: 12), minutes: 8)
    shop.faults = [Fault { at: 1, node: "Ada", kind: :jam, minutes: 10 }]
    shop.inspections = [2]
    expect report_of(shop) == """
      == Timeline ==
      0:00:02  Ada wins box/lid
                 Ada offered 0.000 m2 new, done by 0:03:02
                 Bram offered 0.120 m2 new, done by 0:03:02
      0:01:00  Ada jams for 10 min
      0:01:00  box/lid/tile#2 was under the laser
      0:01:03  Ada wins box/lid
                 Ada offered 0.000 m2 new, done by 0:11:50
                 Bram offered 0.120 m2 new, done by 0:04:03
      0:02:00  box/lid/tile#2 fails inspection
      0:02:05  Bram wins box/lid
                 Bram offered 0.120 m2 new, done by 0:05:05
                 Ada offered 0.000 m2 new, done by 0:12:40 (late)

      == Sheets ==
      strip at Ada: ply offcut, 600x100
      xxxxxxxxxxxxxxxxxxxx........................................
      xxxxxxxxxxxxxxxxxxxx........................................
      xxxxxxxxxxxxxxxxxxxx........................................
      xxxxxxxxxxxxxxxxxxxx........................................
      xxxxxxxxxxxxxxxxxxxx........................................
      x  box/lid/tile#1     100x100 at 0,0    surplus
      x  box/lid/tile#2     100x100 at 101,0  failed inspection
      .  largest free area  398x100 at 202,0

      birch at Bram: ply new sheet, 600x200
      AAAAAAAAAABBBBBBBBBBCCCCCCCCCC..............................
      AAAAAAAAAABBBBBBBBBBCCCCCCCCCC..............................
      AAAAAAAAAABBBBBBBBBBCCCCCCCCCC..............................
      AAAAAAAAAABBBBBBBBBBCCCCCCCCCC..............................
      AAAAAAAAAABBBBBBBBBBCCCCCCCCCC..............................
      ............................................................
      ............................................................
      ............................................................
      ............................................................
      ............................................................
      A  box/lid/tile#1     100x100 at 0,0    credited
      B  box/lid/tile#2     100x100 at 101,0  credited
      C  box/lid/tile#3     100x100 at 202,0  credited
      .  largest free area  600x99 at 0,101

      == Orders ==
      box: completed at 0:04:37, on time

      == Scrap ==
      box/lid/tile#1 on strip, 100x100 at 0,0: surplus
      box/lid/tile#2 on strip, 100x100 at 101,0: failed inspection

      == Awaiting inspection ==
      none

      == Totals at 0:08:00 ==
      orders completed: 1 of 1
      credited: 3 pieces, 0.030 m2
      scrap: 2 pieces, 0.020 m2
      awaiting inspection: 0 pieces, 0.000 m2
      new material: 0.120 m2
      packets lost: 0 of 221

      """
  })
}

test "late work is reclaimed from a jammed cutter when another is back" with scenarios {
  with_tool(() => {
    var shop = with_order(one_part("box", tiles, due: 10), minutes: 5)
    shop.faults = [
      Fault { at: 0, node: "Ada", kind: :jam, minutes: 30 },
      Fault { at: 0, node: "Bram", kind: :offline, minutes: 2 },
    ]
    expect report_of(shop) == """
      == Timeline ==
      0:00:00  Ada jams for 30 min
      0:00:00  Bram goes offline for 2 min
      0:00:32  Ada wins box/tile#1, box/tile#2, box/tile#3
                 Ada offered 0.000 m2 new, done by 0:32:30 (late)
      0:02:05  Bram wins box/tile#1, box/tile#2, box/tile#3
                 Bram offered 0.120 m2 new, done by 0:05:05
                 Ada offered 0.000 m2 new, done by 0:32:30 (late)

      == Sheets ==
      birch at Bram: ply new sheet, 600x200
      AAAAAAAAAABBBBBBBBBBCCCCCCCCCC..............................
      AAAAAAAAAABBBBBBBBBBCCCCCCCCCC..............................
      AAAAAAAAAABBBBBBBBBBCCCCCCCCCC..............................
      AAAAAAAAAABBBBBBBBBBCCCCCCCCCC..............................
      AAAAAAAAAABBBBBBBBBBCCCCCCCCCC..............................
      ............................................................
      ............................................................
      ............................................................
      ............................................................
      ............................................................
      A  box/tile#1         100x100 at 0,0    credited
      B  box/tile#2         100x100 at 101,0  credited
      C  box/tile#3         100x100 at 202,0  credited
      .  largest free area  600x99 at 0,101

      == Orders ==
      box: completed at 0:04:37, on time

      == Scrap ==
      none

      == Awaiting inspection ==
      none

      == Totals at 0:05:00 ==
      orders completed: 1 of 1
      credited: 3 pieces, 0.030 m2
      scrap: 0 pieces, 0.000 m2
      awaiting inspection: 0 pieces, 0.000 m2
      new material: 0.120 m2
      packets lost: 0 of 178

      """
  })
}

test "a piece that a power cut stopped is inspected once the power is back" with scenarios {
  with_tool(() => {
    var shop = ada_alone([ply_offcut("strip", 600, 100)], [one_part("box", tiles, due: 20)], 6)
    shop.cutters[0].speed = 7
    shop.faults = [Fault { at: 1, node: "Ada", kind: :power_cut, minutes: 2 }]
    shop.inspections = [2, 4]
    expect report_of(shop) == """
      == Timeline ==
      0:00:02  Ada wins box/tile#1, box/tile#2, box/tile#3
                 Ada offered 0.000 m2 new, done by 0:03:56
      0:01:00  Ada loses power for 2 min
      0:01:00  box/tile#1 was under the laser
      0:03:00  Ada restarts
      0:03:03  Ada wins box/tile#2, box/tile#3
                 Ada offered 0.000 m2 new, done by 0:05:49
      0:04:00  box/tile#1 passes inspection

      == Sheets ==
      strip at Ada: ply offcut, 600x100
      AAAAAAAAAABBBBBBBBBBCCCCCCCCCC..............................
      AAAAAAAAAABBBBBBBBBBCCCCCCCCCC..............................
      AAAAAAAAAABBBBBBBBBBCCCCCCCCCC..............................
      AAAAAAAAAABBBBBBBBBBCCCCCCCCCC..............................
      AAAAAAAAAABBBBBBBBBBCCCCCCCCCC..............................
      A  box/tile#1         100x100 at 0,0    credited
      B  box/tile#2         100x100 at 101,0  credited
      C  box/tile#3         100x100 at 202,0  credited
      .  largest free area  297x100 at 303,0

      == Orders ==
      box: completed at 0:05:21, on time

      == Scrap ==
      none

      == Awaiting inspection ==
      none

      == Totals at 0:06:00 ==
      orders completed: 1 of 1
      credited: 3 pieces, 0.030 m2
      scrap: 0 pieces, 0.000 m2
      awaiting inspection: 0 pieces, 0.000 m2
      new material: 0.000 m2
      packets lost: 0 of 74

      """
  })
}

test "what a silent cutter goes on to cut is surplus, once another has cut it too" with scenarios {
  with_tool(() => {
    var shop = with_order(one_part("box", tiles, due: 20), minutes: 12)
    shop.faults = [Fault { at: 1, node: "Ada", kind: :offline, minutes: 10 }]
    expect report_of(shop) == """
      == Timeline ==
      0:00:02  Ada wins box/tile#1, box/tile#2, box/tile#3
                 Ada offered 0.000 m2 new, done by 0:03:02
                 Bram offered 0.120 m2 new, done by 0:03:02
      0:01:00  Ada goes offline for 10 min
      0:05:59  desk has lost touch with Ada, and takes back box/tile#3, box/tile#2
      0:06:02  Bram wins box/tile#2, box/tile#3
                 Bram offered 0.120 m2 new, done by 0:08:12

      == Sheets ==
      strip at Ada: ply offcut, 600x100
      AAAAAAAAAAxxxxxxxxxxxxxxxxxxxx..............................
      AAAAAAAAAAxxxxxxxxxxxxxxxxxxxx..............................
      AAAAAAAAAAxxxxxxxxxxxxxxxxxxxx..............................
      AAAAAAAAAAxxxxxxxxxxxxxxxxxxxx..............................
      AAAAAAAAAAxxxxxxxxxxxxxxxxxxxx..............................
      A  box/tile#1         100x100 at 0,0    credited
      x  box/tile#2         100x100 at 101,0  surplus
      x  box/tile#3         100x100 at 202,0  surplus
      .  largest free area  297x100 at 303,0

      birch at Bram: ply new sheet, 600x200
      AAAAAAAAAABBBBBBBBBB........................................
      AAAAAAAAAABBBBBBBBBB........................................
      AAAAAAAAAABBBBBBBBBB........................................
      AAAAAAAAAABBBBBBBBBB........................................
      AAAAAAAAAABBBBBBBBBB........................................
      ............................................................
      ............................................................
      ............................................................
      ............................................................
      ............................................................
      A  box/tile#2         100x100 at 0,0    credited
      B  box/tile#3         100x100 at 101,0  credited
      .  largest free area  398x200 at 202,0

      == Orders ==
      box: completed at 0:07:44, on time

      == Scrap ==
      box/tile#2 on strip, 100x100 at 101,0: surplus
      box/tile#3 on strip, 100x100 at 202,0: surplus

      == Awaiting inspection ==
      none

      == Totals at 0:12:00 ==
      orders completed: 1 of 1
      credited: 3 pieces, 0.030 m2
      scrap: 2 pieces, 0.020 m2
      awaiting inspection: 0 pieces, 0.000 m2
      new material: 0.120 m2
      packets lost: 0 of 367

      """
  })
}

test "a desk that restarts credits what was cut while it had no power" with scenarios {
  with_tool(() => {
    var shop = with_order(one_part("box", tiles, due: 20), minutes: 5)
    shop.faults = [Fault { at: 1, node: "desk", kind: :power_cut, minutes: 3 }]
    expect report_of(shop) == """
      == Timeline ==
      0:00:02  Ada wins box/tile#1, box/tile#2, box/tile#3
                 Ada offered 0.000 m2 new, done by 0:03:02
                 Bram offered 0.120 m2 new, done by 0:03:02
      0:01:00  desk loses power for 3 min
      0:04:00  desk restarts

      == Sheets ==
      strip at Ada: ply offcut, 600x100
      AAAAAAAAAABBBBBBBBBBCCCCCCCCCC..............................
      AAAAAAAAAABBBBBBBBBBCCCCCCCCCC..............................
      AAAAAAAAAABBBBBBBBBBCCCCCCCCCC..............................
      AAAAAAAAAABBBBBBBBBBCCCCCCCCCC..............................
      AAAAAAAAAABBBBBBBBBBCCCCCCCCCC..............................
      A  box/tile#1         100x100 at 0,0    credited
      B  box/tile#2         100x100 at 101,0  credited
      C  box/tile#3         100x100 at 202,0  credited
      .  largest free area  297x100 at 303,0

      == Orders ==
      box: completed at 0:04:00, on time

      == Scrap ==
      none

      == Awaiting inspection ==
      none

      == Totals at 0:05:00 ==
      orders completed: 1 of 1
      credited: 3 pieces, 0.030 m2
      scrap: 0 pieces, 0.000 m2
      awaiting inspection: 0 pieces, 0.000 m2
      new material: 0.000 m2
      packets lost: 0 of 151

      """
  })
}

test "a jammed cutter's parts move on a lossy network, and the seed fixes each packet"
    with scenarios {
  with_tool(() => {
    var shop = with_order(one_part("box", tiles, due: 20), minutes: 15)
    shop.network = Weather { loss_percent: 50, repeat_percent: 20, max_delay_seconds: 4 }
    shop.faults = [Fault { at: 1, node: "Ada", kind: :jam }]
    shop.inspections = [3]
    expect report_of(shop, seed: 7) == """
      == Timeline ==
      0:00:12  Ada wins box/tile#1, box/tile#2, box/tile#3
                 Ada offered 0.000 m2 new, done by 0:03:08
                 Bram offered 0.120 m2 new, done by 0:03:08
      0:01:00  Ada jams for good
      0:01:00  box/tile#1 was under the laser
      0:01:17  Bram wins box/tile#2, box/tile#3
                 Bram offered 0.120 m2 new, done by 0:03:23
      0:03:00  box/tile#1 passes inspection

      == Sheets ==
      strip at Ada: ply offcut, 600x100
      AAAAAAAAAA..................................................
      AAAAAAAAAA..................................................
      AAAAAAAAAA..................................................
      AAAAAAAAAA..................................................
      AAAAAAAAAA..................................................
      A  box/tile#1         100x100 at 0,0    credited
      .  largest free area  499x100 at 101,0

      birch at Bram: ply new sheet, 600x200
      AAAAAAAAAABBBBBBBBBB........................................
      AAAAAAAAAABBBBBBBBBB........................................
      AAAAAAAAAABBBBBBBBBB........................................
      AAAAAAAAAABBBBBBBBBB........................................
      AAAAAAAAAABBBBBBBBBB........................................
      ............................................................
      ............................................................
      ............................................................
      ............................................................
      ............................................................
      A  box/tile#2         100x100 at 0,0    credited
      B  box/tile#3         100x100 at 101,0  credited
      .  largest free area  398x200 at 202,0

      == Orders ==
      box: completed at 0:03:09, on time

      == Scrap ==
      none

      == Awaiting inspection ==
      none

      == Totals at 0:15:00 ==
      orders completed: 1 of 1
      credited: 3 pieces, 0.030 m2
      scrap: 0 pieces, 0.000 m2
      awaiting inspection: 0 pieces, 0.000 m2
      new material: 0.120 m2
      packets lost: 212 of 449

      """
  })
}
