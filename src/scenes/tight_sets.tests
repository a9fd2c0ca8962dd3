// Small matched sets that only just fit a sheet, or only just don't.
import server/scenarios
import ../geometry { Length }
import ../main { report_of, with_tool }
import ../shops { new_birch, ply_board, ply_offcut, with_holes }
import ../workshop { Board, Fault, Machine, MatchedSet, Order, Part, Workshop }

// Ada has these sheets, and ten minutes for one matched set of these parts.
fn with_set(take sheets: List<Board>, take parts: List<Part>) -> Workshop {
  cabinet = Order {
    name: "cabinet",
    material: "ply",
    due: 60,
    sets: [MatchedSet { name: "front", parts }],
  }

  Workshop {
    minutes: 10,
    kerf: 2,
    cutters: [Machine { name: "Ada", speed: 50, sheets }],
    orders: [cabinet],
  }
}

// Its cutters make offers but never cut, so the report doesn't depend on the layout.
fn jammed(take shop: Workshop) -> Workshop {
  for machine in shop.cutters {
    shop.faults.push(Fault { at: 0, node: machine.name, kind: :jam, minutes: 5 })
    shop.faults.push(Fault { at: 1, node: machine.name, kind: :jam })
  }

  Workshop { ..shop, minutes: 2 }
}

fn fixed_part(take name: Text, width: Length, height: Length, count: Int = 1) -> Part {
  Part { name, width, height, count, can_turn: false }
}

fn around_notch(drawer_width: Length) -> List<Part> {
  [
    fixed_part("rail", 1200, 98),
    fixed_part("drawer", drawer_width, 200),
    fixed_part("flap", 1200, 298),
  ]
}

const doors_and_rail: List<Part> = [
  fixed_part("door", 500, 290, count: 2),
  fixed_part("rail", 1100, 60),
]

const walls = Part { name: "wall", width: 300, height: 200, count: 4 }

test "two doors and a rail are cut from a sheet that they fit" with scenarios {
  with_tool(() => {
    shop = with_set([new_birch], doors_and_rail)
    expect report_of(jammed(shop))
      .contains("Ada wins cabinet/front\n           Ada offered 0.720 m2 new, done by 0:07:21\n")
    expect report_of(shop).contains("orders completed: 1 of 1")
  })
}

test "a full sheet isn't broken into for a set that fits an offcut" with scenarios {
  with_tool(() => {
    var shop = with_set([ply_offcut("rest", 1200, 600)], doors_and_rail)
    shop.cutters.push(Machine { name: "Bram", speed: 50, sheets: [ply_board("full", 2440, 1220)] })
    expect report_of(jammed(shop)).contains("""
      0:00:02  Ada wins cabinet/front
                 Ada offered 0.000 m2 new, done by 0:07:21
                 Bram offered 2.977 m2 new, done by 0:07:21
      """)
  })
}

test "four walls fit as a pinwheel, but not on a millimeter less" with scenarios {
  with_tool(() => {
    expect report_of(jammed(with_set([ply_offcut("square", 502, 502)], [walls])))
      .contains("Ada wins cabinet/front\n           Ada offered 0.000 m2 new, done by 0:07:00\n")
    expect report_of(with_set([ply_offcut("square", 502, 501)], [walls]))
      .contains("0 of 4 credited\n  cabinet/front: no cutter has offered room")
  })
}

test "a set fills an offcut that lacks a corner" with scenarios {
  with_tool(() => {
    corner = with_holes(ply_offcut("corner", 900, 600), [(600, 300, 300, 300)])
    parts: List<Part> = [
      fixed_part("top", 900, 200),
      fixed_part("door", 600, 400),
      fixed_part("drawer", 300, 100),
    ]

    expect report_of(Workshop { ..with_set([corner], parts), kerf: 0 }).contains("""
      A  cabinet/front/top     900x200 at 0,0      credited
      B  cabinet/front/door    600x400 at 0,200    credited
      C  cabinet/front/drawer  300x100 at 600,200  credited
      #  old hole              300x300 at 600,300

      == Orders ==
      cabinet: completed at 0:02:14, on time
      """)
  })
}

test "a set fits around a notch, but not within a kerf of it" with scenarios {
  with_tool(() => {
    notched = with_holes(ply_offcut("notched", 1200, 600), [(800, 100, 400, 200)])
    expect report_of(with_set([notched, ply_board("full", 2440, 1220)], around_notch(798)))
      .contains("""
        A  cabinet/front/rail    1200x98 at 0,0      credited
        B  cabinet/front/drawer  798x200 at 0,100    credited
        C  cabinet/front/flap    1200x298 at 0,302   credited
        #  old hole              400x200 at 800,100

        == Orders ==
        cabinet: completed at 0:03:06, on time
        """)

    expect report_of(with_set([notched], around_notch(799)))
      .contains("0 of 3 credited\n  cabinet/front: no cutter has offered room")
  })
}
