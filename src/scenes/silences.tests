// What's cut, and from which sheet, after the desk and the cutters have been out of touch.
import server/scenarios
import ../main { outline_of, report_of, with_tool }
import ../shops { ada_alone, one_part, one_set, ply_board, ply_offcut, shelf, with_full_sheets }
import ../workshop { Fault, Order, Part }

test "the desk's own outage doesn't waste a sheet" with scenarios {
  set_time_limit(120s)
  with_tool(() => {
    minutes = each(2, 10)
    var shop = with_full_sheets([Order { ..shelf, arrives: 2, due: 60 }], minutes + 3)
    shop.cutters[1].sheets[0] = ply_offcut("b", 600, 400)
    shop.network.max_delay_seconds = 4
    shop.faults = [Fault { at: 1, node: "desk", kind: each(:offline, :power_cut), minutes }]
    for seed in 1..=100 {
      report = report_of(shop, seed)
      expect report.contains("orders completed: 1 of 1") and report.contains("new material: 0.000")
    }
  })
}

test "a cutter that wins the door under its laser doesn't cut it again" with scenarios {
  with_tool(() => {
    doors = Part { name: "door", width: 590, height: 590, count: 4 }
    var shop = ada_alone([ply_board("birch", 1200, 1200)], [one_part("cabinet", doors, 60)], 20)
    shop.faults = [Fault { at: 1, node: "desk", kind: :offline, minutes: 6 }]
    expect outline_of(report_of(shop)) == """
      0:00:02  Ada wins cabinet/door#1, cabinet/door#2, cabinet/door#3 and 1 more
                 Ada offered 1.440 m2 new, done by 0:16:56
      0:01:00  desk goes offline for 6 min
      0:05:57  desk has lost touch with Ada, and takes back cabinet/door#1, cabinet/door#2, cabinet/door#3 and 1 more
      0:07:02  Ada wins cabinet/door#2, cabinet/door#3, cabinet/door#4
                 Ada offered 0.000 m2 new, done by 0:16:27

      cabinet: completed at 0:16:28, on time

      orders completed: 1 of 1
      credited: 4 pieces, 1.392 m2
      scrap: 0 pieces, 0.000 m2
      awaiting inspection: 0 pieces, 0.000 m2
      new material: 1.440 m2
      packets lost: 0 of 290
      """
  })
}

test "a cutter doesn't cut again the tiles that the desk hasn't heard of yet" with scenarios {
  with_tool(() => {
    wall = one_set("wall", "tiles", Part { name: "tile", width: 100, height: 100, count: 50 }, 240)
    var shop = ada_alone([ply_board("birch", 2440, 303)], [wall], 30)
    shop.cutters[0].speed = 40
    shop.faults = [Fault { at: 1, node: "Ada", kind: :offline, minutes: 14 }]
    expect outline_of(report_of(shop)) == """
      0:00:02  Ada wins wall/tiles
                 Ada offered 0.739 m2 new, done by 0:17:12
      0:01:00  Ada goes offline for 14 min
      0:05:59  desk has lost touch with Ada, and takes back wall/tiles
      0:15:03  Ada wins wall/tiles
                 Ada offered 0.000 m2 new, done by 0:17:13

      wall: completed at 0:16:45, on time

      orders completed: 1 of 1
      credited: 50 pieces, 0.500 m2
      scrap: 0 pieces, 0.000 m2
      awaiting inspection: 0 pieces, 0.000 m2
      new material: 0.739 m2
      packets lost: 0 of 512
      """
  })
}
