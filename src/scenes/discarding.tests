// What --min-offcut discards, and what the report says of it.
import json
import server/scenarios { CommandResult, read_file, run_command }
import ../main { report_of, section, with_tool }
import ../shops {
  ada_jams, leaf, new_birch, one_part, plate, ply_board, ply_offcut, short_shift, with_holes,
}
import ../workshop { Board, MatchedSet, Order, Part, Workshop, parse }

// Returns the report, and leaves the next shift's file in next.json.
fn report_discarding(shop: Workshop, mm: Int) -> Text {
  result = run_command("run - --next next.json --min-offcut {mm}", input: json.encode(shop))
  expect result.exit_code == 0 and result.stderr == ""
  result.stdout
}

fn next_workshop() -> Workshop { parse(read_file("next.json") else panic("it was written")) }

test "used-up offcuts are listed and gone the next day, and a small new sheet stays"
    with scenarios {
  with_tool(() => {
    top = Part { name: "top", width: 70, height: 70 }
    shop = short_shift(
      [
        one_part("sign", plate(520, 250), due: 10),
        one_part("tag", plate(60, 60), due: 20, arrives: 3),
        Order { ..one_part("coaster", top, due: 30, arrives: 3), material: "oak" },
      ],
      [
        ply_board("small", 600, 300),
        Board { ..ply_board("tile", 80, 80), material: "oak" },
        new_birch,
      ],
      [ply_offcut("strip", 300, 90)],
    )

    expect report_discarding(shop, 100) == discarding_report
    expect run_command("run next.json")
      == CommandResult { exit_code: 0, stdout: day_after_discarding_report }
  })
}

test "the square may fit exactly, in a corner or in a window, and not only in the largest gap"
    with scenarios {
  with_tool(() => {
    sheets: List<Board> = [
      with_holes(ply_board("short", 301, 100), [(0, 0, 200, 100)]),
      with_holes(ply_board("exact", 302, 100), [(0, 0, 200, 100)]),
      with_holes(ply_board("corner", 1200, 400), [
        (0, 0, 1200, 100),
        (0, 100, 1078, 120),
        (0, 220, 1200, 100),
      ]),
      with_holes(Board { ..ply_board("window", 400, 400), material: "oak" }, [
        (0, 0, 400, 148),
        (0, 252, 400, 148),
        (0, 148, 148, 104),
        (252, 148, 148, 104),
      ]),
      with_holes(Board { ..ply_board("spotted", 250, 250), material: "oak" }, [(95, 95, 60, 60)]),
    ]

    shop = Workshop { ..short_shift([], sheets, []), minutes: 1 }
    expect section(report_discarding(shop, 100), "Discarded").lines()
      == ["short at Ada: ply, 301x100", "spotted at Ada: oak, 250x250"]
    expect next_workshop().cutters[0].sheets == sheets[1..4]

    expect section(report_discarding(shop, 101), "Discarded").lines() == [
      "short at Ada: ply, 301x100",
      "exact at Ada: ply, 302x100",
      "window at Ada: oak, 400x400",
      "spotted at Ada: oak, 250x250",
    ]

    expect next_workshop().cutters[0].sheets == [sheets[2]]
  })
}

test "a reservation takes no room, and the option adds nothing but its section" with scenarios {
  with_tool(() => {
    strip = ply_offcut("strip", 600, 200)
    var shop = short_shift([one_part("sign", plate(580, 180), due: 30)], [strip], [])
    shop.faults = [ada_jams(5)]
    plain = report_of(shop)
    expect plain.contains("+  reserved           580x180 at 0,0")
    expect report_discarding(shop, 200)
      == plain.replace("== Totals", "== Discarded ==\nnone\n\n== Totals")
    expect next_workshop().cutters == shop.cutters
  })
}

test "a used-up offcut goes only in the shift in which its pieces get their credit" with scenarios {
  with_tool(() => {
    // The first shift ends in the second leaf, which passes the next one's inspection.
    doors = MatchedSet { name: "doors", parts: [leaf] }
    chest = Order { name: "chest", material: "ply", due: 30, sets: [doors] }
    var shop = short_shift([chest], [ply_board("strip", 402, 100)], [])
    shop.cutters[0].speed = 11
    shop.inspections = [3]
    expect section(report_discarding(shop, 100), "Discarded") == "none"
    expect next_workshop().cutters[0].sheets[0].pieces.map(piece => piece.percent_cut is none)
      == [true, false]

    second = report_discarding(next_workshop(), 100)
    expect section(second, "Orders").starts_with("chest: completed")
    expect section(second, "Discarded") == "strip at Ada: ply, 402x100"
    expect next_workshop().cutters.map(cutter => cutter.sheets.size) == [0, 0]
  })
}

const discarding_report = """
  == Timeline ==
  0:00:02  Ada wins sign/plate
             Ada offered 0.180 m2 new, done by 0:01:13

  == Sheets ==
  small at Ada: ply new sheet, 600x300
  AAAAAAAAAAAAAAAAAAAAAAAAAAAAAAAAAAAAAAAAAAAAAAAAAAAA........
  AAAAAAAAAAAAAAAAAAAAAAAAAAAAAAAAAAAAAAAAAAAAAAAAAAAA........
  AAAAAAAAAAAAAAAAAAAAAAAAAAAAAAAAAAAAAAAAAAAAAAAAAAAA........
  AAAAAAAAAAAAAAAAAAAAAAAAAAAAAAAAAAAAAAAAAAAAAAAAAAAA........
  AAAAAAAAAAAAAAAAAAAAAAAAAAAAAAAAAAAAAAAAAAAAAAAAAAAA........
  AAAAAAAAAAAAAAAAAAAAAAAAAAAAAAAAAAAAAAAAAAAAAAAAAAAA........
  AAAAAAAAAAAAAAAAAAAAAAAAAAAAAAAAAAAAAAAAAAAAAAAAAAAA........
  AAAAAAAAAAAAAAAAAAAAAAAAAAAAAAAAAAAAAAAAAAAAAAAAAAAA........
  AAAAAAAAAAAAAAAAAAAAAAAAAAAAAAAAAAAAAAAAAAAAAAAAAAAA........
  AAAAAAAAAAAAAAAAAAAAAAAAAAAAAAAAAAAAAAAAAAAAAAAAAAAA........
  AAAAAAAAAAAAAAAAAAAAAAAAAAAAAAAAAAAAAAAAAAAAAAAAAAAA........
  AAAAAAAAAAAAAAAAAAAAAAAAAAAAAAAAAAAAAAAAAAAAAAAAAAAA........
  AAAAAAAAAAAAAAAAAAAAAAAAAAAAAAAAAAAAAAAAAAAAAAAAAAAA........
  ............................................................
  ............................................................
  A  sign/plate         520x250 at 0,0   credited
  .  largest free area  600x48 at 0,252

  == Orders ==
  sign: completed at 0:00:45, on time
  tag: open, due at 0:20:00, 0 of 1 credited
    tag/plate: not ordered yet
  coaster: open, due at 0:30:00, 0 of 1 credited
    coaster/top: not ordered yet

  == Scrap ==
  none

  == Awaiting inspection ==
  none

  == Discarded ==
  small at Ada: ply, 600x300
  strip at Bram: ply, 300x90

  == Totals at 0:02:00 ==
  orders completed: 1 of 3
  credited: 1 piece, 0.130 m2
  scrap: 0 pieces, 0.000 m2
  awaiting inspection: 0 pieces, 0.000 m2
  new material: 0.180 m2
  packets lost: 0 of 60

  """

const day_after_discarding_report = """
  == Timeline ==
  0:01:02  Ada wins tag/plate
             Ada offered 0.720 m2 new, done by 0:01:47
  0:01:04  Ada wins coaster/top
             Ada offered 0.006 m2 new, done by 0:01:50

  == Sheets ==
  tile at Ada: oak new sheet, 80x80
  AAAAAAAAAAAAAAAAAAAAAAAA...
  AAAAAAAAAAAAAAAAAAAAAAAA...
  AAAAAAAAAAAAAAAAAAAAAAAA...
  AAAAAAAAAAAAAAAAAAAAAAAA...
  AAAAAAAAAAAAAAAAAAAAAAAA...
  AAAAAAAAAAAAAAAAAAAAAAAA...
  AAAAAAAAAAAAAAAAAAAAAAAA...
  AAAAAAAAAAAAAAAAAAAAAAAA...
  AAAAAAAAAAAAAAAAAAAAAAAA...
  AAAAAAAAAAAAAAAAAAAAAAAA...
  AAAAAAAAAAAAAAAAAAAAAAAA...
  AAAAAAAAAAAAAAAAAAAAAAAA...
  AAAAAAAAAAAAAAAAAAAAAAAA...
  ...........................
  A  coaster/top        70x70 at 0,0  credited
  .  largest free area  8x80 at 72,0

  birch at Ada: ply new sheet, 1200x600
  AAA.........................................................
  AAA.........................................................
  ............................................................
  ............................................................
  ............................................................
  ............................................................
  ............................................................
  ............................................................
  ............................................................
  ............................................................
  ............................................................
  ............................................................
  ............................................................
  ............................................................
  ............................................................
  A  tag/plate          60x60 at 0,0      credited
  .  largest free area  1138x600 at 62,0

  == Orders ==
  tag: completed at 0:01:19, on time
  coaster: completed at 0:01:35, on time

  == Scrap ==
  none

  == Awaiting inspection ==
  none

  == Totals at 0:02:00 ==
  orders completed: 2 of 2
  credited: 2 pieces, 0.009 m2
  scrap: 0 pieces, 0.000 m2
  awaiting inspection: 0 pieces, 0.000 m2
  new material: 0.726 m2
  packets lost: 0 of 68

  """
