// These tests run the real main on a simulated machine.
import random
import server/scenarios { CommandResult, read_file, run_command, write_file }
import ./geometry { Rect }
import ./shops {
  ada_alone, ada_jams, new_birch, on_ann, one_part, one_set, plate, ply_board, ply_offcut, shelf,
  short_shift, square, with_full_sheets, with_holes, with_small_sheets,
}
import ./workshop { Board, BoardPiece, Fault, Machine, MatchedSet, Minutes, Order, Part, Workshop }

const example: Str = embed "../examples/workshop.json"

// Ann jams in the second of three parts, and Bo takes over the third.
fn handover(take part_name: Text = "slat") -> Workshop {
  strip = Board { name: "strip", material: "oak", width: 600, height: 20, is_offcut: true }
  full = Board { name: "full", material: "oak", width: 600, height: 40 }
  slats = Part { name: part_name, width: 180, height: 20, count: 3 }
  Workshop {
    minutes: 5,
    kerf: 0,
    cutters: [
      Machine { name: "Ann", speed: 10, sheets: [strip] },
      Machine { name: "Bo", speed: 10, sheets: [full] },
    ],
    orders: [Order { name: "box", material: "oak", due: 30, parts: [slats] }],
    faults: [on_ann(:jam, at: 1)],
  }
}

fn picture_of(shop: Workshop) -> Text {
  expect run_command("run - --svg out.svg", input: json.encode(shop)).exit_code == 0
  read_file("out.svg") else panic("it was saved")
}

const handover_report = """
  == Timeline ==
  0:00:02  Ann wins box/slat#1, box/slat#2, box/slat#3
             Ann offered 0.000 m2 new, done by 0:03:02
             Bo offered 0.024 m2 new, done by 0:03:02
  0:01:00  Ann jams for good
  0:01:00  box/slat#2 was under the laser
  0:01:03  Bo wins box/slat#3
             Bo offered 0.024 m2 new, done by 0:02:23

  == Sheets ==
  strip at Ann: oak offcut, 600x20
  AAAAAAAAAAAAAAAAAA??????????????????........................
  A  box/slat#1         180x20 at 0,0    credited
  ?  box/slat#2         180x20 at 180,0  awaiting inspection
  .  largest free area  240x20 at 360,0

  full at Bo: oak new sheet, 600x40
  AAAAAAAAAAAAAAAAAA..........................................
  ............................................................
  A  box/slat#3         180x20 at 0,0    credited
  .  largest free area  420x40 at 180,0

  == Orders ==
  box: open, due at 0:30:00, 2 of 3 credited
    box/slat#2: waiting for inspection

  == Scrap ==
  none

  == Awaiting inspection ==
  box/slat#2 on strip, 180x20 at 180,0: awaiting inspection

  == Totals at 0:05:00 ==
  orders completed: 0 of 1
  credited: 2 pieces, 0.007 m2
  scrap: 0 pieces, 0.000 m2
  awaiting inspection: 1 piece, 0.004 m2
  new material: 0.024 m2
  packets lost: 0 of
  """

pub fn with_tool(scene: fn()) {
  scenarios.run(main, autostart: false, files: [("example.json", example)], scene)
}

test "the whole report of a small handover" with scenarios {
  with_tool(() => {
    expect report_of(handover()).cut_last(' ').0 == handover_report
  })
}

test "a late order says how late it was" with scenarios {
  with_tool(() => {
    var shop = handover()
    shop.orders[0].due = 0
    shop.faults[0].at = 9
    expect report_of(shop).contains("box: completed at 0:02:34, late by 0:02:34")
  })
}

test "a seed repeats a run, and another seed changes it" with scenarios {
  with_tool(() => {
    first = run_command("run example.json --seed 7")
    expect first.exit_code == 0 and first.stdout.contains("orders completed: 3 of 4")
    expect run_command("run example.json --seed 7") == first
    expect run_command("run example.json --seed 8") != first
  })
}

test "an invented workshop can be run" with scenarios {
  with_tool(() => {
    invented = run_command("invent --seed 5 --cutters 2 --orders 3").stdout
    expect run_command("run -", input: invented).stdout.contains("orders completed: 3 of 3")
  })
}

test "a workshop with no cutters leaves its orders open" with scenarios {
  with_tool(() => {
    shop = Workshop { minutes: 1, cutters: [], orders: [one_part("tag", plate(1, 1), due: 1)] }
    expect report_of(shop).contains("tag/plate: waiting for offers")
  })
}

test "a missing or invalid file is refused" with scenarios {
  with_tool(() => {
    expect run_command("run x")
      == CommandResult { exit_code: 2, stderr: "recut: \"x\": no such file or folder\n" }

    var shop = handover()
    shop.cutters[1].name = "Ann"
    expect run_command("run -", input: json.encode(shop))
      == CommandResult { exit_code: 2, stderr: "recut: two cutters are named Ann\n" }
    expect run_command("invent --cutters 0").exit_code == 2
  })
}

test "the picture has each piece in its place, with its name escaped" with scenarios {
  with_tool(() => {
    picture = picture_of(handover("<&"))
    expect picture.contains(
      `<rect x="180.00" y="78.00" width="156.00" height="17.33" fill="#ffd04d"`
    )
    expect picture.contains("<title>box/&lt;&amp;#2: awaiting inspection</title>")
  })
}

test "the picture can't replace the workshop file" with scenarios {
  with_tool(() => {
    expect run_command("run example.json --svg ./example.json").exit_code == 2
    expect read_file("example.json") == example
  })
}

// Ada has these sheets, and ten minutes for one matched set of these parts.
fn with_set(take sheets: List<Board>, take parts: List<Part>) -> Workshop {
  cabinet = Order {
    name: "cabinet",
    material: "ply",
    due: 60,
    sets: [MatchedSet { name: "front", parts }],
  }

  Workshop {
    minutes: 10,
    kerf: 2,
    cutters: [Machine { name: "Ada", speed: 50, sheets }],
    orders: [cabinet],
  }
}

fn fixed_part(take name: Text, width: Length, height: Length, count: Int = 1) -> Part {
  Part { name, width, height, count, can_turn: false }
}

// Its cutters make offers but never cut, so the report doesn't depend on the layout.
fn jammed(take shop: Workshop) -> Workshop {
  for machine in shop.cutters {
    shop.faults.push(Fault { at: 0, node: machine.name, kind: :jam, minutes: 5 })
    shop.faults.push(Fault { at: 1, node: machine.name, kind: :jam })
  }

  Workshop { ..shop, minutes: 2 }
}

const doors_and_rail: List<Part> = [
  fixed_part("door", 500, 290, count: 2),
  fixed_part("rail", 1100, 60),
]

const walls = Part { name: "wall", width: 300, height: 200, count: 4 }

test "two doors and a rail are cut from a sheet that they fit" with scenarios {
  with_tool(() => {
    shop = with_set([new_birch], doors_and_rail)
    expect report_of(jammed(shop))
      .contains("Ada wins cabinet/front\n           Ada offered 0.720 m2 new, done by 0:07:21\n")
    expect report_of(shop).contains("orders completed: 1 of 1")
  })
}

test "a full sheet isn't broken into for a set that fits an offcut" with scenarios {
  with_tool(() => {
    var shop = with_set([ply_offcut("rest", 1200, 600)], doors_and_rail)
    shop.cutters.push(Machine { name: "Bram", speed: 50, sheets: [ply_board("full", 2440, 1220)] })
    expect report_of(jammed(shop)).contains("""
      0:00:02  Ada wins cabinet/front
                 Ada offered 0.000 m2 new, done by 0:07:21
                 Bram offered 2.977 m2 new, done by 0:07:21
      """)
  })
}

test "four walls fit as a pinwheel, but not on a millimeter less" with scenarios {
  with_tool(() => {
    expect report_of(jammed(with_set([ply_offcut("square", 502, 502)], [walls])))
      .contains("Ada wins cabinet/front\n           Ada offered 0.000 m2 new, done by 0:07:00\n")
    expect report_of(with_set([ply_offcut("square", 502, 501)], [walls]))
      .contains("0 of 4 credited\n  cabinet/front: no cutter has offered room")
  })
}

test "a set fills an offcut that lacks a corner" with scenarios {
  with_tool(() => {
    corner = with_holes(ply_offcut("corner", 900, 600), [(600, 300, 300, 300)])
    parts: List<Part> = [
      fixed_part("top", 900, 200),
      fixed_part("door", 600, 400),
      fixed_part("drawer", 300, 100),
    ]

    expect report_of(Workshop { ..with_set([corner], parts), kerf: 0 }).contains("""
      A  cabinet/front/top     900x200 at 0,0      credited
      B  cabinet/front/door    600x400 at 0,200    credited
      C  cabinet/front/drawer  300x100 at 600,200  credited
      #  old hole              300x300 at 600,300

      == Orders ==
      cabinet: completed at 0:02:14, on time
      """)
  })
}

fn around_notch(drawer_width: Length) -> List<Part> {
  [
    fixed_part("rail", 1200, 98),
    fixed_part("drawer", drawer_width, 200),
    fixed_part("flap", 1200, 298),
  ]
}

test "a set fits around a notch, but not within a kerf of it" with scenarios {
  with_tool(() => {
    notched = with_holes(ply_offcut("notched", 1200, 600), [(800, 100, 400, 200)])
    expect report_of(with_set([notched, ply_board("full", 2440, 1220)], around_notch(798)))
      .contains("""
        A  cabinet/front/rail    1200x98 at 0,0      credited
        B  cabinet/front/drawer  798x200 at 0,100    credited
        C  cabinet/front/flap    1200x298 at 0,302   credited
        #  old hole              400x200 at 800,100

        == Orders ==
        cabinet: completed at 0:03:06, on time
        """)

    expect report_of(with_set([notched], around_notch(799)))
      .contains("0 of 3 credited\n  cabinet/front: no cutter has offered room")
  })
}

test "the picture labels a part and its order in full, even if their names have slashes"
    with scenarios {
  with_tool(() => {
    var shop = handover()
    shop.orders[0].name = "2027/14"
    shop.orders[0].parts = [Part { name: "3/4 slat", width: 180, height: 40 }]
    for edit machine in shop.cutters { machine.sheets[0].width = 300 }
    picture = picture_of(shop)
    expect picture.contains(">3/4 slat</text>") and picture.contains(">2027/14</text>")
  })
}

test "the picture has no character that XML forbids" with scenarios {
  with_tool(() => {
    picture = picture_of(handover(each("sl\u{fffe}t", "sl\u{ffff}t")))
    expect picture.contains("<title>box/sl\u{fffd}t#1: credited</title>")
  })
}

fn oak_tags(take part: Part) -> Order {
  Order { name: "tags", material: "oak", due: 20, parts: [part] }
}

pub fn report_of(shop: Workshop, seed: Int = 1) -> Text {
  result = run_command("run - --seed {seed}", input: json.encode(shop))
  expect result.exit_code == 0 and result.stderr == ""
  result.stdout
}

// The lines under one of a report's titles.
fn section(report: Str, title: Str) -> Text {
  (_, some(rest)) = report.cut_text("== {title} ==\n") else panic("there's such a section")
  rest.cut_text("\n\n==").0
}

test "an order that nobody has room for holds up the next for just one call" with scenarios {
  with_tool(() => {
    tags = oak_tags(Part { name: "p", width: 50, height: 50, count: 4 })
    report = report_of(with_small_sheets([tags, shelf], 8))
    expect section(report, "Timeline") == """
      0:00:04  Ada wins shelf/p
                 Ada offered 0.180 m2 new, done by 0:01:00
                 Bram offered 0.240 m2 new, done by 0:01:00
      """
    expect section(report, "Orders") == """
      tags: open, due at 0:20:00, 0 of 4 credited
        tags/p#1: no cutter has offered room
        tags/p#2: no cutter has offered room
        tags/p#3: no cutter has offered room
        tags/p#4: no cutter has offered room
      shelf: completed at 0:00:32, on time
      """
    expect report.ends_with("packets lost: 0 of 212\n")

    many = oak_tags(Part { ..tags.parts[0], count: 1000 })
    expect report_of(with_full_sheets([many, shelf], 1)).contains("0:00:04  Ada wins shelf/p\n")
  })
}

test "a part that fits nowhere is set aside, and the rest of its lot stays whole" with scenarios {
  with_tool(() => {
    top = Part { name: "top", width: 1000, height: 500 }
    legs = Part { name: "leg", width: 100, height: 250, count: 3 }
    order = Order { ..shelf, name: "table", parts: [top, legs] }
    report = report_of(with_small_sheets([order], 3))
    expect section(report, "Timeline") == """
      0:00:04  Ada wins table/leg#1, table/leg#2, table/leg#3
                 Ada offered 0.180 m2 new, done by 0:01:46
                 Bram offered 0.240 m2 new, done by 0:01:46
      """
    expect section(report, "Orders") == """
      table: open, due at 0:30:00, 3 of 4 credited
        table/top: no cutter has offered room
      """
    expect report.ends_with("packets lost: 0 of 94\n")
  })
}

test "a lot whose parts only fit one at a time is halved first" with scenarios {
  with_tool(() => {
    tags = oak_tags(Part { name: "p", width: 200, height: 100, count: 4 })
    var shop = with_small_sheets([tags, shelf], 3)
    shop.cutters.truncate(1)
    strip = Board { name: "strip", material: "oak", width: 401, height: 100, is_offcut: true }
    shop.cutters[0].sheets.push(strip)
    report = report_of(shop)
    expect section(report, "Timeline") == """
      0:00:04  Ada wins tags/p#1, tags/p#2
                 Ada offered 0.000 m2 new, done by 0:01:18
      0:00:08  Ada wins shelf/p
                 Ada offered 0.180 m2 new, done by 0:01:15
      """
    expect section(report, "Orders") == """
      tags: open, due at 0:20:00, 2 of 4 credited
        tags/p#3: no cutter has offered room
        tags/p#4: no cutter has offered room
      shelf: completed at 0:01:16, on time
      """
    expect report.ends_with("packets lost: 0 of 52\n")
  })
}

const bram_is_off = Fault { at: 0, node: "Bram", kind: :power_cut, minutes: 10 }

test "late work moves to a cutter that comes back" with scenarios {
  with_tool(() => {
    jammed_shop = Workshop { ..with_full_sheets([shelf], 12), faults: [ada_jams(600), bram_is_off] }
    report = report_of(jammed_shop)
    expect section(report, "Orders") == "shelf: completed at 0:10:33, on time"
    expect section(report, "Scrap") == "none"

    many = Order { ..shelf, due: 40, parts: [Part { ..square, height: 100, count: 120 }] }
    busy = report_of(Workshop { ..with_full_sheets([many], 50), faults: [bram_is_off] })
    expect section(busy, "Orders").ends_with(", on time") and section(busy, "Scrap") == "none"
  })
}

test "work that was won on time stays when a cutter comes back" with scenarios {
  with_tool(() => {
    shop = Workshop { ..with_small_sheets([shelf], 25), faults: [ada_jams(20), bram_is_off] }
    report = report_of(shop)
    expect section(report, "Timeline") == """
      0:00:00  Ada jams for 20 min
      0:00:00  Bram loses power for 10 min
      0:00:32  Ada wins shelf/p
                 Ada offered 0.180 m2 new, done by 0:20:26
      0:05:03  desk has lost touch with Bram
      0:10:00  Bram restarts
      """
    expect section(report, "Orders") == "shelf: completed at 0:20:27, on time"
    expect report.ends_with("packets lost: 0 of 790\n")
  })
}

test "the desk's own outage doesn't waste a sheet" with scenarios {
  set_time_limit(120s)
  with_tool(() => {
    minutes = each(2, 10)
    var shop = with_full_sheets([Order { ..shelf, arrives: 2, due: 60 }], minutes + 3)
    shop.cutters[1].sheets[0] = ply_offcut("b", 600, 400)
    shop.network.max_delay_seconds = 4
    shop.faults = [Fault { at: 1, node: "desk", kind: each(:offline, :power_cut), minutes }]
    for seed in 1..=100 {
      report = report_of(shop, seed)
      expect report.contains("orders completed: 1 of 1") and report.contains("new material: 0.000")
    }
  })
}

const side = Part { name: "side", width: 100, height: 100 }

fn with_box(take parts: List<Part>, take sets: List<MatchedSet> = []) -> Workshop {
  with_small_sheets([Order { ..shelf, name: "box", parts, sets }], 3)
}

test "a file in which two things have the same full name is refused" with scenarios {
  with_tool(() => {
    lid = MatchedSet { name: "lid", parts: [Part { ..side, name: "flap", count: 2 }] }
    (shop, name) = each(
      (with_box([side, Part { ..side, width: 200 }]), "box/side"),
      (
        with_box([Part { ..side, count: 2 }, Part { ..side, name: "side#2", width: 200 }]),
        "box/side#2",
      ),
      (with_box([Part { ..side, name: "lid" }], [lid]), "box/lid"),
      (with_box([], [lid, lid]), "box/lid"),
      (with_box([Part { ..side, name: "lid/flap#1" }], [lid]), "box/lid/flap#1"),
    )

    expect run_command("run -", input: json.encode(shop))
      == CommandResult { exit_code: 2, stderr: "recut: two parts or sets are named {name}\n" }
  })
}

test "an order and its sets may each have a part of the same name" with scenarios {
  with_tool(() => {
    left = MatchedSet { name: "left", parts: [side] }
    report = report_of(with_box([side], [left, MatchedSet { ..left, name: "right" }]))
    expect report.contains("""
      A  box/left/side      100x100 at 0,0    credited
      B  box/right/side     100x100 at 0,101  credited
      C  box/side           100x100 at 101,0  credited
      """)
    expect section(report, "Orders") == "box: completed at 0:00:58, on time"
    expect report.ends_with("packets lost: 0 of 88\n")
  })
}

// So few names that they often clash, by their slashes and numbers too.
const clashing_names: List<Text> = ["a", "b", "c", "a#1", "a#2", "a/a", "a/b", "b/a#2"]

// Draws some parts, and notes the full name of each copy.
fn drawn_parts(
  edit rng: random.Rng,
  count: Int,
  prefix: Str,
  edit names: List<Text>,
) -> List<Part> {
  List.filled_by(count, _ => {
    part = Part { ..side, name: clashing_names[rng.below(8)], count: rng.between(1, 2) }
    endings: List<Text> = if part.count == 1 { [""] } else { ["#1", "#2"] }
    for ending in endings { names.push("{prefix}/{part.name}{ending}") }
    part
  })
}

test "a file is refused just if a full name is repeated, and that name is given" (seed: Int)
    with scenarios {
  with_tool(() => {
    var rng = random.new(seed), shop = with_small_sheets([], 0), names = List<Text>()
    for name in ["a", "a/a", "a/b"] {
      parts = drawn_parts(edit rng, rng.between(1, 2), name, edit names)
      var order = Order { ..shelf, name, parts }
      for _ in 0..rng.between(0, 2) {
        set_name = clashing_names[rng.below(8)]
        names.push("{name}/{set_name}")
        members = drawn_parts(edit rng, rng.between(1, 2), "{name}/{set_name}", edit names)
        order.sets.push(MatchedSet { name: set_name, parts: members })
      }

      shop.orders.push(order)
      repeats = names.filter(full => names.count(other => other == full) > 1)
      result = run_command("run -", input: json.encode(shop))
      expect result.exit_code == if repeats.is_empty() { 0 } else { 2 }
      expect repeats.is_empty() or repeats.any(full => result.stderr.ends_with(" named {full}\n"))
    }
  })
}

test "urgency and lateness count from a deadline that was before the shift" with scenarios {
  with_tool(() => {
    older = Order { ..shelf, name: "older", due: -75 }
    report = report_of(with_full_sheets([Order { ..shelf, due: -30 }, older], 2))
    expect report.starts_with("== Timeline ==\n0:00:02  Ada wins older/p\n")
    expect section(report, "Orders") == """
      shelf: completed at 0:00:56, late by 0:30:56
      older: completed at 0:00:30, late by 1:15:30
      """
  })
}

test "a negative deadline prints with one sign" with scenarios {
  with_tool(() => {
    (due, time) = each((-1, "-0:01:00"), (-75, "-1:15:00"), (-1_000_000, "-16666:40:00"))
    report = report_of(with_full_sheets([Order { ..shelf, due }], 0))
    expect report.contains("shelf: open, due at {time}, 0 of 1 credited")
  })
}

pub fn refusal_of(shop: Workshop) -> Text {
  result = run_command("run -", input: json.encode(shop))
  expect result.exit_code == 2 and result.stdout == ""
  result.stderr.trim_prefix("recut: ").trim_end()
}

test "what was credited earlier isn't cut again, and counts only in its order" with scenarios {
  with_tool(() => {
    boards = Part { name: "board", width: 300, height: 200, count: 2 }
    rails = Part { name: "rail", width: 400, height: 50, count: 3 }
    orders: List<Order> = [
      Order { ..shelf, due: -30, parts: [boards], credited: ["shelf/board#1"] },
      Order {
        name: "rack",
        material: "oak",
        due: -75,
        parts: [rails],
        credited: ["rack/rail#1", "rack/rail#3"],
      },
    ]

    used = Board { ..new_birch, holes: [Rect { x: 0, y: 0, width: 300, height: 200 }] }
    var shop = short_shift(orders, [used], [])
    shop.cutters.truncate(1)
    report = report_of(shop)
    expect section(report, "Timeline") == """
      0:00:04  Ada wins shelf/board#2
                 Ada offered 0.000 m2 new, done by 0:01:04 (late)
      """
    expect section(report, "Orders") == """
      shelf: completed at 0:00:36, late by 0:30:36
      rack: open, due at -1:15:00, 2 of 3 credited
        rack/rail#2: no cutter has offered room
      """
    expect section(report, "Totals at 0:02:00") == """
      orders completed: 1 of 2
      credited: 1 piece, 0.060 m2
      scrap: 0 pieces, 0.000 m2
      awaiting inspection: 0 pieces, 0.000 m2
      new material: 0.000 m2
      packets lost: 0 of 32

      """
  })
}

const two_flaps = MatchedSet { name: "lid", parts: [Part { ..side, name: "flap", count: 2 }] }

fn with_credits(take credited: List<Text>) -> Workshop {
  var shop = with_box([Part { ..side, count: 2 }], [two_flaps])
  shop.orders[0].credited = credited
  shop.orders.push(Order { ..shelf, credited: ["shelf/p"] })
  Workshop { ..shop, minutes: 0 }
}

test "a credited set counts all of its parts, and a wholly credited order is complete"
    with scenarios {
  with_tool(() => {
    expect section(report_of(with_credits(["box/side#2", "box/lid"])), "Orders") == """
      box: open, due at 0:30:00, 3 of 4 credited
        box/side#1: waiting for offers
      shelf: completed at 0:00:00, on time
      """
  })
}

test "a credit that's repeated, or isn't for one of its order's own, is refused" with scenarios {
  with_tool(() => {
    expect refusal_of(with_credits(["box/lid", "box/side#1", "box/lid"]))
      == "box/lid is credited twice"

    name: Text = each("box/side", "box/side#3", "side#1", "box/lid/flap#1", "shelf/p", "box")
    expect refusal_of(with_credits([name]))
      == "{name} is credited, but isn't a loose part or a set of order box"
  })
}

test "a credit doesn't hide a repeated full name" with scenarios {
  with_tool(() => {
    var shop = with_credits(["box/lid"])
    name: Text = each("lid", "lid/flap#1")
    shop.orders[0].parts.push(Part { ..side, name })
    expect refusal_of(shop) == "two parts or sets are named box/{name}"
  })
}

const leaf = Part { name: "leaf", width: 200, height: 100, count: 2 }
const first_leaf = BoardPiece { part: "chest/doors/leaf#1", x: 0, y: 0, width: 200, height: 100 }

// Ada has a new sheet, and Bram has a strip with these pieces.
fn with_strip(take pieces: List<BoardPiece>) -> Workshop {
  doors = MatchedSet { name: "doors", parts: [leaf] }
  chest = Order { name: "chest", material: "ply", due: 30, sets: [doors] }
  strip = Board { name: "strip", material: "ply", width: 600, height: 200, pieces }
  short_shift([chest], [new_birch], [strip])
}

test "a piece that isn't of an uncredited part is refused" with scenarios {
  with_tool(() => {
    part: Text = each("chest/doors", "chest/doors/leaf", "chest/doors/leaf#3", "leaf#1")
    expect refusal_of(with_strip([BoardPiece { ..first_leaf, part }]))
      == "the piece {part} on sheet strip isn't of an uncredited part"

    var shop = with_strip([first_leaf])
    shop.orders[0].credited = ["chest/doors"]
    expect refusal_of(shop).ends_with("leaf#1 on sheet strip isn't of an uncredited part")
  })
}

test "a piece has to be of its part's material and size, and turned only if it may be"
    with scenarios {
  with_tool(() => {
    expect refusal_of(with_strip([BoardPiece { ..first_leaf, width: each(199, 201) }]))
      == "the piece chest/doors/leaf#1 on sheet strip hasn't its part's size"

    var shop = with_strip([BoardPiece { ..first_leaf, width: 100, height: 200 }])
    _ = report_of(shop)
    shop.orders[0].sets[0].parts[0].can_turn = false
    expect refusal_of(shop) == "the piece chest/doors/leaf#1 on sheet strip hasn't its part's size"

    shop = with_strip([first_leaf])
    shop.orders[0].material = "oak"
    expect refusal_of(shop)
      == "the piece chest/doors/leaf#1 on sheet strip is on the wrong material"
  })
}

test "a piece may touch the edge, but not go over it" with scenarios {
  with_tool(() => {
    corner = BoardPiece { ..first_leaf, x: 400, y: 100 }
    _ = report_of(with_strip([corner]))
    over = each(BoardPiece { ..corner, x: 401 }, BoardPiece { ..corner, y: 101 })
    expect refusal_of(with_strip([over]))
      == "the piece chest/doors/leaf#1 on sheet strip goes over the edge"
  })
}

test "a piece has to be a kerf from each hole and from each other piece" with scenarios {
  with_tool(() => {
    (x, is_hole) = (each(201, 202), each(false, true))
    var shop = with_strip([first_leaf])
    edit strip = shop.cutters[1].sheets[0]
    if is_hole {
      strip.holes.push(Rect { x, y: 0, width: 50, height: 50 })
    } else {
      strip.pieces.insert(0, BoardPiece { ..first_leaf, part: "chest/doors/leaf#2", x })
    }

    if x == 202 {
      _ = report_of(shop)
    } else {
      expect refusal_of(shop)
        == "the piece chest/doors/leaf#1 on sheet strip is within a kerf of a hole or another piece"
    }
  })
}

test "a doubtful piece is from 0 to 99 percent cut" with scenarios {
  with_tool(() => {
    file = json.encode(with_strip([BoardPiece { ..first_leaf, percent_cut: 50 }]))
    (percent, exit_code) = each((-1, 2), (0, 0), (99, 0), (100, 2))
    input = file.replace(`"percent_cut":50`, "\"percent_cut\":{percent}")
    expect run_command("run -", input: input).exit_code == exit_code
  })
}

const inspected_report = """
  == Timeline ==
  0:00:00  Bram loses power for good
  0:01:00  door/panel passes inspection

  == Sheets ==
  birch at Ada: ply offcut, 1200x600
  AAAAAAAAAAAAAAAAAAAA........................................
  AAAAAAAAAAAAAAAAAAAA........................................
  AAAAAAAAAAAAAAAAAAAA........................................
  AAAAAAAAAAAAAAAAAAAA........................................
  AAAAAAAAAAAAAAAAAAAA........................................
  AAAAAAAAAAAAAAAAAAAA........................................
  AAAAAAAAAAAAAAAAAAAA........................................
  AAAAAAAAAAAAAAAAAAAA........................................
  ............................................................
  ............................................................
  ............................................................
  ............................................................
  ............................................................
  ............................................................
  ............................................................
  A  door/panel         400x300 at 0,0    credited
  .  largest free area  798x600 at 402,0

  strip at Bram: ply offcut, 600x200
  AAAAAAAAAAAAAAAAAAAA........................................
  AAAAAAAAAAAAAAAAAAAA........................................
  AAAAAAAAAAAAAAAAAAAA........................................
  AAAAAAAAAAAAAAAAAAAA........................................
  AAAAAAAAAAAAAAAAAAAA........................................
  ............................................................
  ............................................................
  ............................................................
  ............................................................
  ............................................................
  A  tag/plate          200x100 at 0,0    credited
  .  largest free area  398x200 at 202,0

  == Orders ==
  door: completed at 0:01:01, on time
  tag: completed at 0:00:00, on time

  == Scrap ==
  none

  == Awaiting inspection ==
  none

  == Totals at 0:02:00 ==
  orders completed: 2 of 2
  credited: 2 pieces, 0.140 m2
  scrap: 0 pieces, 0.000 m2
  awaiting inspection: 0 pieces, 0.000 m2
  new material: 0.000 m2
  packets lost: 0 of 88

  """

test "a good piece is credited at once without its cutter, and a doubtful one passes from 75"
    with scenarios {
  with_tool(() => {
    orders: List<Order> = [
      Order { ..shelf, name: "door", parts: [Part { name: "panel", width: 300, height: 400 }] },
      Order { ..shelf, name: "tag", parts: [Part { name: "plate", width: 200, height: 100 }] },
    ]

    var shop = Workshop { ..with_strip([BoardPiece { ..first_leaf, part: "tag/plate" }]), orders }
    panel = BoardPiece { part: "door/panel", x: 0, y: 0, width: 400, height: 300, percent_cut: 75 }
    shop.cutters[0].sheets[0].pieces = [panel]
    shop.faults = [Fault { at: 0, node: "Bram", kind: :power_cut }]
    shop.inspections = [1]
    expect report_of(shop) == inspected_report

    shop.cutters[0].sheets[0].pieces[0].percent_cut = 74
    expect report_of(shop).contains("0:01:00  door/panel fails inspection\n")
  })
}

test "a started set is cut whole elsewhere if its own cutter is jammed for good" with scenarios {
  with_tool(() => {
    faults: List<Fault> = [Fault { at: 0, node: "Bram", kind: :jam }]
    report = report_of(Workshop { ..with_strip([first_leaf]), faults })
    expect section(report, "Timeline") == """
      0:00:00  Bram jams for good
      0:00:02  Ada wins chest/doors
                 Ada offered 0.720 m2 new, done by 0:01:16
      """
    expect section(report, "Orders") == "chest: completed at 0:00:48, on time"
    expect section(report, "Scrap") == "chest/doors/leaf#1 on strip, 200x100 at 0,0: surplus"
    expect section(report, "Totals at 0:02:00") == """
      orders completed: 1 of 1
      credited: 2 pieces, 0.040 m2
      scrap: 1 piece, 0.020 m2
      awaiting inspection: 0 pieces, 0.000 m2
      new material: 0.720 m2
      packets lost: 0 of 62

      """
  })
}

test "a started set is finished on its own sheet, which takes no new material" with scenarios {
  with_tool(() => {
    report = report_of(with_strip([first_leaf]))
    expect report.contains("Bram wins chest/doors\n           Bram offered 0.000 m2 new")
    expect report.contains("""
      A  chest/doors/leaf#1  200x100 at 0,0    credited
      B  chest/doors/leaf#2  200x100 at 202,0  credited
      """)
  })
}

test "good pieces count in the file's order, even if the desk has no power" with scenarios {
  with_tool(() => {
    spare = BoardPiece { ..first_leaf, part: "shelf/p", height: 200 }
    var shop = Workshop { ..with_strip([spare]), orders: [Order { ..shelf, arrives: 9 }] }
    shop.cutters[0].sheets[0].pieces = [BoardPiece { ..spare, x: 300 }, spare]
    shop.faults = [Fault { at: 0, node: "desk", kind: :power_cut }]
    report = report_of(shop)
    expect section(report, "Orders") == "shelf: completed at 0:00:00, on time"
    expect section(report, "Scrap") == """
      shelf/p on birch, 200x200 at 0,0: surplus
      shelf/p on strip, 200x200 at 0,0: surplus
      """
  })
}

test "a doubtful piece is waited for afresh, for half of the time to its deadline" with scenarios {
  with_tool(() => {
    doubtful = BoardPiece { ..first_leaf, part: "shelf/p", height: 200, percent_cut: 99 }
    (due, time) = each((6, "0:03:02"), (0, "0:00:02"), (-6, "0:00:02"))
    report =
      report_of(Workshop { ..with_strip([doubtful]), minutes: 4, orders: [Order { ..shelf, due }] })
    expect report.starts_with("== Timeline ==\n{time}  Bram wins shelf/p\n")
    expect section(report, "Awaiting inspection")
      == "shelf/p on strip, 200x200 at 0,0: awaiting inspection"
  })
}

test "the picture shows a piece from an earlier shift, though nothing is cut" with scenarios {
  with_tool(() => {
    picture = picture_of(Workshop { ..with_strip([first_leaf]), minutes: 0 })
    expect picture.contains("strip at Bram: ply offcut, 600x200")
    expect picture.contains("<title>chest/doors/leaf#1: good, not credited yet</title>")
  })
}

// This is written out as a user would, with the defaults left out.
const monday = """
  \{"minutes": 2, "kerf": 2,
   "cutters": [
     \{"name": "Ada", "speed": 50, "sheets": [
       \{"name": "birch", "material": "ply", "width": 1200, "height": 600}]},
     \{"name": "Bram", "speed": 50, "sheets": []}],
   "orders": [
     \{"name": "sign", "material": "ply", "due": 10,
      "parts": [\{"name": "plate", "width": 100, "height": 100}]},
     \{"name": "box", "material": "ply", "due": 20,
      "parts": [\{"name": "base", "width": 600, "height": 400}],
      "sets": [\{"name": "lid", "parts": [
        \{"name": "top", "width": 300, "height": 200},
        \{"name": "flap", "width": 300, "height": 150},
        \{"name": "strip", "width": 300, "height": 50}]}]},
     \{"name": "tray", "material": "ply", "arrives": 5, "due": 5,
      "parts": [\{"name": "floor", "width": 200, "height": 100}]}],
   "faults": [\{"at": 1, "node": "Bram", "kind": "jam", "minutes": 4}],
   "inspections": [3]}
  """

const monday_report = """
  == Timeline ==
  0:00:02  Ada wins sign/plate
             Ada offered 0.720 m2 new, done by 0:00:50
  0:00:04  Ada wins box/lid, box/base
             Ada offered 0.000 m2 new, done by 0:02:46
  0:01:00  Bram jams for 4 min

  == Sheets ==
  birch at Ada: ply new sheet, 1200x600
  AAAAA.........................CCCCCCCCCCCCCCC...............
  AAAAA.........................CCCCCCCCCCCCCCC...............
  AAAAA.........................CCCCCCCCCCCCCCC...............
  BBBBBBBBBBBBBBBBBBBBBBBBBBBBBBCCCCCCCCCCCCCCC...............
  BBBBBBBBBBBBBBBBBBBBBBBBBBBBBBCCCCCCCCCCCCCCC...............
  BBBBBBBBBBBBBBBBBBBBBBBBBBBBBBDDDDDDDDDDDDDDD...............
  BBBBBBBBBBBBBBBBBBBBBBBBBBBBBBDDDDDDDDDDDDDDD...............
  BBBBBBBBBBBBBBBBBBBBBBBBBBBBBBDDDDDDDDDDDDDDD...............
  BBBBBBBBBBBBBBBBBBBBBBBBBBBBBBDDDDDDDDDDDDDDD...............
  BBBBBBBBBBBBBBBBBBBBBBBBBBBBBB..............................
  BBBBBBBBBBBBBBBBBBBBBBBBBBBBBB..............................
  BBBBBBBBBBBBBBBBBBBBBBBBBBBBBB..............................
  BBBBBBBBBBBBBBBBBBBBBBBBBBBBBB..............................
  +++++++++++++++.............................................
  ............................................................
  A  sign/plate         100x100 at 0,0      credited
  B  box/base           600x400 at 0,102    credited
  C  box/lid/top        300x200 at 602,0    good, not credited yet
  D  box/lid/flap       300x150 at 602,202  being cut
  +  reserved           300x50 at 0,504
  .  largest free area  296x600 at 904,0

  == Orders ==
  sign: completed at 0:00:22, on time
  box: open, due at 0:20:00, 1 of 4 credited
    box/lid: with a cutter
  tray: open, due at 0:05:00, 0 of 1 credited
    tray/floor: not ordered yet

  == Scrap ==
  none

  == Awaiting inspection ==
  none

  == Totals at 0:02:00 ==
  orders completed: 1 of 3
  credited: 2 pieces, 0.250 m2
  scrap: 0 pieces, 0.000 m2
  awaiting inspection: 0 pieces, 0.000 m2
  new material: 0.720 m2
  packets lost: 0 of 65

  """

const tuesday_report = """
  == Timeline ==
  0:00:00  Bram jams for 3 min
  0:00:02  Ada wins box/lid
             Ada offered 0.000 m2 new, done by 0:00:56
  0:01:00  box/lid/flap fails inspection
  0:01:03  Ada wins box/lid
             Ada offered 0.000 m2 new, done by 0:02:01

  == Sheets ==
  birch at Ada: ply offcut, 1200x600
  #####.........................AAAAAAAAAAAAAAA...............
  #####.........................AAAAAAAAAAAAAAA...............
  #####.........................AAAAAAAAAAAAAAA...............
  ##############################AAAAAAAAAAAAAAA...............
  ##############################AAAAAAAAAAAAAAA...............
  ##############################xxxxxxxxxxxxxxx...............
  ##############################xxxxxxxxxxxxxxx...............
  ##############################xxxxxxxxxxxxxxx...............
  ##############################xxxxxxxxxxxxxxx...............
  ##############################DDDDDDDDDDDDDDD...............
  ##############################DDDDDDDDDDDDDDD...............
  ##############################DDDDDDDDDDDDDDD...............
  ##############################DDDDDDDDDDDDDDD...............
  CCCCCCCCCCCCCCC.............................................
  ............................................................
  A  box/lid/top        300x200 at 602,0    credited
  x  box/lid/flap       300x150 at 602,202  failed inspection
  C  box/lid/strip      300x50 at 0,504     credited
  D  box/lid/flap       300x150 at 602,354  credited
  #  old hole           100x100 at 0,0
  #  old hole           600x400 at 0,102
  .  largest free area  296x600 at 904,0

  == Orders ==
  box: completed at 0:01:33, on time
  tray: open, due at 0:03:00, 0 of 1 credited
    tray/floor: not ordered yet

  == Scrap ==
  box/lid/flap on birch, 300x150 at 602,202: failed inspection

  == Awaiting inspection ==
  none

  == Totals at 0:02:00 ==
  orders completed: 1 of 2
  credited: 3 pieces, 0.120 m2
  scrap: 1 piece, 0.045 m2
  awaiting inspection: 0 pieces, 0.000 m2
  new material: 0.000 m2
  packets lost: 0 of 68

  """

const wednesday_report = """
  == Timeline ==
  0:00:00  Bram jams for 1 min
  0:01:02  Ada wins tray/floor
             Ada offered 0.000 m2 new, done by 0:01:54 (late)

  == Sheets ==
  birch at Ada: ply offcut, 1200x600
  #####AAAAAAAAAA...............###############...............
  #####AAAAAAAAAA...............###############...............
  #####AAAAAAAAAA...............###############...............
  #############################################...............
  #############################################...............
  #############################################...............
  #############################################...............
  #############################################...............
  #############################################...............
  #############################################...............
  #############################################...............
  #############################################...............
  #############################################...............
  ###############.............................................
  ............................................................
  A  tray/floor         200x100 at 102,0    credited
  #  old hole           100x100 at 0,0
  #  old hole           600x400 at 0,102
  #  old hole           300x200 at 602,0
  #  old hole           300x150 at 602,202
  #  old hole           300x50 at 0,504
  #  old hole           300x150 at 602,354
  .  largest free area  296x600 at 904,0

  == Orders ==
  tray: completed at 0:01:26, late by 0:00:26

  == Scrap ==
  none

  == Awaiting inspection ==
  none

  == Totals at 0:02:00 ==
  orders completed: 1 of 1
  credited: 1 piece, 0.020 m2
  scrap: 0 pieces, 0.000 m2
  awaiting inspection: 0 pieces, 0.000 m2
  new material: 0.000 m2
  packets lost: 0 of 62

  """

test "each shift starts where the last one ended" with scenarios {
  with_tool(() => {
    write_file("monday.json", monday)
    expect run_command("run monday.json --next tuesday.json")
      == CommandResult { exit_code: 0, stdout: monday_report }
    expect run_command("run tuesday.json --next wednesday.json")
      == CommandResult { exit_code: 0, stdout: tuesday_report }
    expect run_command("run wednesday.json")
      == CommandResult { exit_code: 0, stdout: wednesday_report }
    expect read_file("monday.json") == monday
  })
}

test "the next file can't replace the workshop file" with scenarios {
  with_tool(() => {
    write_file("monday.json", monday)
    expect run_command("run monday.json --next {each("monday.json", "./monday.json")}")
      == CommandResult { exit_code: 2, stderr: "recut: --next would replace the workshop file\n" }
    expect read_file("monday.json") == monday
  })
}

test "the next file can't replace the picture, whether or not that's there yet" with scenarios {
  with_tool(() => {
    if each(false, true) { write_file("out", "yesterday's") }
    before = read_file("out")
    expect run_command("run example.json --svg out --next {each("out", "./out")}")
      == CommandResult { exit_code: 2, stderr: "recut: --next would replace the picture\n" }
    expect read_file("out") == before

    expect run_command("run example.json --svg out.svg --next out")
      == run_command("run example.json")
    expect run_command("run out").exit_code == 0
  })
}

test "a refused file leaves an earlier next file alone, and a failed save exits with 2"
    with scenarios {
  with_tool(() => {
    write_file("next.json", "yesterday's")
    var shop = handover()
    shop.cutters[1].name = "Ann"
    expect run_command("run - --next next.json", input: json.encode(shop)).exit_code == 2
    expect read_file("next.json") == "yesterday's"
    expect run_command("run example.json --next missing/next.json").exit_code == 2
  })
}

// Returns the report, and leaves the next shift's file in next.json.
fn report_discarding(shop: Workshop, mm: Int) -> Text {
  result = run_command("run - --next next.json --min-offcut {mm}", input: json.encode(shop))
  expect result.exit_code == 0 and result.stderr == ""
  result.stdout
}

fn next_workshop() -> Workshop {
  workshop.parse(read_file("next.json") else panic("it was written"))
}

const discarding_report = """
  == Timeline ==
  0:00:02  Ada wins sign/plate
             Ada offered 0.180 m2 new, done by 0:01:13

  == Sheets ==
  small at Ada: ply new sheet, 600x300
  AAAAAAAAAAAAAAAAAAAAAAAAAAAAAAAAAAAAAAAAAAAAAAAAAAAA........
  AAAAAAAAAAAAAAAAAAAAAAAAAAAAAAAAAAAAAAAAAAAAAAAAAAAA........
  AAAAAAAAAAAAAAAAAAAAAAAAAAAAAAAAAAAAAAAAAAAAAAAAAAAA........
  AAAAAAAAAAAAAAAAAAAAAAAAAAAAAAAAAAAAAAAAAAAAAAAAAAAA........
  AAAAAAAAAAAAAAAAAAAAAAAAAAAAAAAAAAAAAAAAAAAAAAAAAAAA........
  AAAAAAAAAAAAAAAAAAAAAAAAAAAAAAAAAAAAAAAAAAAAAAAAAAAA........
  AAAAAAAAAAAAAAAAAAAAAAAAAAAAAAAAAAAAAAAAAAAAAAAAAAAA........
  AAAAAAAAAAAAAAAAAAAAAAAAAAAAAAAAAAAAAAAAAAAAAAAAAAAA........
  AAAAAAAAAAAAAAAAAAAAAAAAAAAAAAAAAAAAAAAAAAAAAAAAAAAA........
  AAAAAAAAAAAAAAAAAAAAAAAAAAAAAAAAAAAAAAAAAAAAAAAAAAAA........
  AAAAAAAAAAAAAAAAAAAAAAAAAAAAAAAAAAAAAAAAAAAAAAAAAAAA........
  AAAAAAAAAAAAAAAAAAAAAAAAAAAAAAAAAAAAAAAAAAAAAAAAAAAA........
  AAAAAAAAAAAAAAAAAAAAAAAAAAAAAAAAAAAAAAAAAAAAAAAAAAAA........
  ............................................................
  ............................................................
  A  sign/plate         520x250 at 0,0   credited
  .  largest free area  600x48 at 0,252

  == Orders ==
  sign: completed at 0:00:45, on time
  tag: open, due at 0:20:00, 0 of 1 credited
    tag/plate: not ordered yet
  coaster: open, due at 0:30:00, 0 of 1 credited
    coaster/top: not ordered yet

  == Scrap ==
  none

  == Awaiting inspection ==
  none

  == Discarded ==
  small at Ada: ply, 600x300
  strip at Bram: ply, 300x90

  == Totals at 0:02:00 ==
  orders completed: 1 of 3
  credited: 1 piece, 0.130 m2
  scrap: 0 pieces, 0.000 m2
  awaiting inspection: 0 pieces, 0.000 m2
  new material: 0.180 m2
  packets lost: 0 of 60

  """

const day_after_discarding_report = """
  == Timeline ==
  0:01:02  Ada wins tag/plate
             Ada offered 0.720 m2 new, done by 0:01:47
  0:01:04  Ada wins coaster/top
             Ada offered 0.006 m2 new, done by 0:01:50

  == Sheets ==
  tile at Ada: oak new sheet, 80x80
  AAAAAAAAAAAAAAAAAAAAAAAA...
  AAAAAAAAAAAAAAAAAAAAAAAA...
  AAAAAAAAAAAAAAAAAAAAAAAA...
  AAAAAAAAAAAAAAAAAAAAAAAA...
  AAAAAAAAAAAAAAAAAAAAAAAA...
  AAAAAAAAAAAAAAAAAAAAAAAA...
  AAAAAAAAAAAAAAAAAAAAAAAA...
  AAAAAAAAAAAAAAAAAAAAAAAA...
  AAAAAAAAAAAAAAAAAAAAAAAA...
  AAAAAAAAAAAAAAAAAAAAAAAA...
  AAAAAAAAAAAAAAAAAAAAAAAA...
  AAAAAAAAAAAAAAAAAAAAAAAA...
  AAAAAAAAAAAAAAAAAAAAAAAA...
  ...........................
  A  coaster/top        70x70 at 0,0  credited
  .  largest free area  8x80 at 72,0

  birch at Ada: ply new sheet, 1200x600
  AAA.........................................................
  AAA.........................................................
  ............................................................
  ............................................................
  ............................................................
  ............................................................
  ............................................................
  ............................................................
  ............................................................
  ............................................................
  ............................................................
  ............................................................
  ............................................................
  ............................................................
  ............................................................
  A  tag/plate          60x60 at 0,0      credited
  .  largest free area  1138x600 at 62,0

  == Orders ==
  tag: completed at 0:01:19, on time
  coaster: completed at 0:01:35, on time

  == Scrap ==
  none

  == Awaiting inspection ==
  none

  == Totals at 0:02:00 ==
  orders completed: 2 of 2
  credited: 2 pieces, 0.009 m2
  scrap: 0 pieces, 0.000 m2
  awaiting inspection: 0 pieces, 0.000 m2
  new material: 0.726 m2
  packets lost: 0 of 68

  """

test "used-up offcuts are listed and gone the next day, and a small new sheet stays"
    with scenarios {
  with_tool(() => {
    top = Part { name: "top", width: 70, height: 70 }
    shop = short_shift(
      [
        one_part("sign", plate(520, 250), due: 10),
        one_part("tag", plate(60, 60), due: 20, arrives: 3),
        Order { ..one_part("coaster", top, due: 30, arrives: 3), material: "oak" },
      ],
      [
        ply_board("small", 600, 300),
        Board { ..ply_board("tile", 80, 80), material: "oak" },
        new_birch,
      ],
      [ply_offcut("strip", 300, 90)],
    )

    expect report_discarding(shop, 100) == discarding_report
    expect run_command("run next.json")
      == CommandResult { exit_code: 0, stdout: day_after_discarding_report }
  })
}

test "the square may fit exactly, in a corner or in a window, and not only in the largest gap"
    with scenarios {
  with_tool(() => {
    sheets: List<Board> = [
      with_holes(ply_board("short", 301, 100), [(0, 0, 200, 100)]),
      with_holes(ply_board("exact", 302, 100), [(0, 0, 200, 100)]),
      with_holes(ply_board("corner", 1200, 400), [
        (0, 0, 1200, 100),
        (0, 100, 1078, 120),
        (0, 220, 1200, 100),
      ]),
      with_holes(Board { ..ply_board("window", 400, 400), material: "oak" }, [
        (0, 0, 400, 148),
        (0, 252, 400, 148),
        (0, 148, 148, 104),
        (252, 148, 148, 104),
      ]),
      with_holes(Board { ..ply_board("spotted", 250, 250), material: "oak" }, [(95, 95, 60, 60)]),
    ]

    shop = Workshop { ..short_shift([], sheets, []), minutes: 1 }
    expect section(report_discarding(shop, 100), "Discarded").lines()
      == ["short at Ada: ply, 301x100", "spotted at Ada: oak, 250x250"]
    expect next_workshop().cutters[0].sheets == sheets[1..4]

    expect section(report_discarding(shop, 101), "Discarded").lines() == [
      "short at Ada: ply, 301x100",
      "exact at Ada: ply, 302x100",
      "window at Ada: oak, 400x400",
      "spotted at Ada: oak, 250x250",
    ]

    expect next_workshop().cutters[0].sheets == [sheets[2]]
  })
}

test "a reservation takes no room, and the option adds nothing but its section" with scenarios {
  with_tool(() => {
    strip = ply_offcut("strip", 600, 200)
    var shop = short_shift([one_part("sign", plate(580, 180), due: 30)], [strip], [])
    shop.faults = [ada_jams(5)]
    plain = report_of(shop)
    expect plain.contains("+  reserved           580x180 at 0,0")
    expect report_discarding(shop, 200)
      == plain.replace("== Totals", "== Discarded ==\nnone\n\n== Totals")
    expect next_workshop().cutters == shop.cutters
  })
}

test "a used-up offcut goes only in the shift in which its pieces get their credit" with scenarios {
  with_tool(() => {
    // The first shift ends in the second leaf, which passes the next one's inspection.
    doors = MatchedSet { name: "doors", parts: [leaf] }
    chest = Order { name: "chest", material: "ply", due: 30, sets: [doors] }
    var shop = short_shift([chest], [ply_board("strip", 402, 100)], [])
    shop.cutters[0].speed = 11
    shop.inspections = [3]
    expect section(report_discarding(shop, 100), "Discarded") == "none"
    expect next_workshop().cutters[0].sheets[0].pieces.map(piece => piece.percent_cut is none)
      == [true, false]

    second = report_discarding(next_workshop(), 100)
    expect section(second, "Orders").starts_with("chest: completed")
    expect section(second, "Discarded") == "strip at Ada: ply, 402x100"
    expect next_workshop().cutters.map(cutter => cutter.sheets.size) == [0, 0]
  })
}

test "--min-offcut needs --next, and a whole number from 1 to 1,000,000" with scenarios {
  with_tool(() => {
    alone = run_command("run example.json --min-offcut 100")
    expect alone.exit_code == 2 and alone.stdout == "" and alone.stderr.contains("needs --next")

    for mm in ["0", "-1", "1000001", "1.5", "1e2", "wide", "99999999999999999999", ""] {
      result = run_command("run example.json --next next.json --min-offcut {mm}")
      expect result.exit_code == 2
        and result.stdout == ""
        and result.stderr.contains("--min-offcut")
      expect read_file("next.json") is none
    }

    for mm in [1, 1_000_000] {
      expect run_command("run example.json --next next.json --min-offcut {mm}").exit_code == 0
    }
  })
}

// A report's timeline, orders and totals.
fn outline_of(report: Str) -> Text {
  (_, some(totals)) = report.cut_text("== Totals at ") else panic("a report has totals")
  amounts = totals.lines()[1..].join("\n")
  "{section(report, "Timeline")}\n\n{section(report, "Orders")}\n\n{amounts}"
}

// Three shelves and a top only just fit one of Ada's sheets.
fn with_benches(count: Int, due: Minutes, minutes: Minutes) -> Workshop {
  parts: List<Part> = [
    Part { name: "shelf", width: 400, height: 280, count: 3 * count },
    Part { name: "top", width: 1200, height: 700, count },
  ]

  bench = Order { name: "bench", material: "ply", due, parts }
  ada_alone([ply_board("birch", 1220, 1000)], [bench], minutes)
}

test "a late order that only one cutter can take is cut whole" with scenarios {
  with_tool(() => {
    expect outline_of(report_of(with_benches(1, due: 10, minutes: 15))) == """
      0:00:02  Ada wins bench/shelf#1, bench/shelf#2, bench/shelf#3 and 1 more
                 Ada offered 1.220 m2 new, done by 0:14:20 (late)

      bench: completed at 0:13:52, late by 0:03:52

      orders completed: 1 of 1
      credited: 4 pieces, 1.176 m2
      scrap: 0 pieces, 0.000 m2
      awaiting inspection: 0 pieces, 0.000 m2
      new material: 1.220 m2
      packets lost: 0 of 194
      """
  })
}

test "an order that's shared between cutters has its largest parts placed first" with scenarios {
  with_tool(() => {
    var shop = with_benches(2, due: 60, minutes: 20)
    shop.cutters.push(Machine {
      name: "Bram",
      speed: 10,
      sheets: [ply_board("poplar", 1220, 1000)],
    })

    expect outline_of(report_of(shop)) == """
      0:00:08  Ada wins bench/top#1
                 Ada offered 1.220 m2 new, done by 0:07:08
                 Bram offered 1.220 m2 new, done by 0:07:08
      0:00:10  Bram wins bench/top#2
                 Bram offered 1.220 m2 new, done by 0:07:10
      0:00:12  Ada wins bench/shelf#1, bench/shelf#2
                 Ada offered 0.000 m2 new, done by 0:11:31
                 Bram offered 0.000 m2 new, done by 0:11:33
      0:00:16  Bram wins bench/shelf#3, bench/shelf#4
                 Bram offered 0.000 m2 new, done by 0:11:33
      0:00:20  Ada wins bench/shelf#5
                 Ada offered 0.000 m2 new, done by 0:13:57
                 Bram offered 0.000 m2 new, done by 0:13:59
      0:00:22  Bram wins bench/shelf#6
                 Bram offered 0.000 m2 new, done by 0:13:59

      bench: completed at 0:14:00, on time

      orders completed: 1 of 1
      credited: 8 pieces, 2.352 m2
      scrap: 0 pieces, 0.000 m2
      awaiting inspection: 0 pieces, 0.000 m2
      new material: 2.440 m2
      packets lost: 0 of 542
      """
  })
}

test "a cutter that wins the door under its laser doesn't cut it again" with scenarios {
  with_tool(() => {
    doors = Part { name: "door", width: 590, height: 590, count: 4 }
    var shop = ada_alone([ply_board("birch", 1200, 1200)], [one_part("cabinet", doors, 60)], 20)
    shop.faults = [Fault { at: 1, node: "desk", kind: :offline, minutes: 6 }]
    expect outline_of(report_of(shop)) == """
      0:00:02  Ada wins cabinet/door#1, cabinet/door#2, cabinet/door#3 and 1 more
                 Ada offered 1.440 m2 new, done by 0:16:56
      0:01:00  desk goes offline for 6 min
      0:05:57  desk has lost touch with Ada, and takes back cabinet/door#1, cabinet/door#2, cabinet/door#3 and 1 more
      0:07:02  Ada wins cabinet/door#2, cabinet/door#3, cabinet/door#4
                 Ada offered 0.000 m2 new, done by 0:16:27

      cabinet: completed at 0:16:28, on time

      orders completed: 1 of 1
      credited: 4 pieces, 1.392 m2
      scrap: 0 pieces, 0.000 m2
      awaiting inspection: 0 pieces, 0.000 m2
      new material: 1.440 m2
      packets lost: 0 of 290
      """
  })
}

test "a cutter doesn't cut again the tiles that the desk hasn't heard of yet" with scenarios {
  with_tool(() => {
    wall = one_set("wall", "tiles", Part { name: "tile", width: 100, height: 100, count: 50 }, 240)
    var shop = ada_alone([ply_board("birch", 2440, 303)], [wall], 30)
    shop.cutters[0].speed = 40
    shop.faults = [Fault { at: 1, node: "Ada", kind: :offline, minutes: 14 }]
    expect outline_of(report_of(shop)) == """
      0:00:02  Ada wins wall/tiles
                 Ada offered 0.739 m2 new, done by 0:17:12
      0:01:00  Ada goes offline for 14 min
      0:05:59  desk has lost touch with Ada, and takes back wall/tiles
      0:15:03  Ada wins wall/tiles
                 Ada offered 0.000 m2 new, done by 0:17:13

      wall: completed at 0:16:45, on time

      orders completed: 1 of 1
      credited: 50 pieces, 0.500 m2
      scrap: 0 pieces, 0.000 m2
      awaiting inspection: 0 pieces, 0.000 m2
      new material: 0.739 m2
      packets lost: 0 of 512
      """
  })
}

// The four doors only just fit the birch, and the sign has a sheet of its own.
fn with_cabinet_and_sign(minutes: Minutes) -> Workshop {
  doors = Part { name: "door", width: 600, height: 600, count: 4 }
  ada_alone(
    [ply_board("birch", 1210, 1210), ply_board("small", 700, 700)],
    [one_set("cabinet", "doors", doors, 120), one_part("sign", plate(500, 500), 60)],
    minutes,
  )
}

fn with_two_doors_cut() -> Workshop {
  var shop = with_cabinet_and_sign(15)
  first = BoardPiece { part: "cabinet/doors/door#1", x: 0, y: 0, width: 600, height: 600 }
  shop.cutters[0].sheets[0].pieces = [
    first,
    BoardPiece { ..first, part: "cabinet/doors/door#2", y: 601 },
  ]
  shop
}

test "a set that a jam stopped keeps its room from a more urgent order" with scenarios {
  with_tool(() => {
    var shop = Workshop { ..with_cabinet_and_sign(25), inspections: [10] }
    shop.orders[1].arrives = 1
    shop.faults = [Fault { at: 8, node: "Ada", kind: :jam, minutes: 1 }]
    expect outline_of(report_of(shop)) == """
      0:00:02  Ada wins cabinet/doors
                 Ada offered 1.464 m2 new, done by 0:17:12
      0:01:02  Ada wins sign/plate
                 Ada offered 0.490 m2 new, done by 0:20:13
      0:08:00  Ada jams for 1 min
      0:08:00  cabinet/doors/door#2 was under the laser
      0:08:03  Ada wins sign/plate
                 Ada offered 0.490 m2 new, done by 0:12:30
      0:08:05  Ada wins cabinet/doors
                 Ada offered 0.000 m2 new, done by 0:20:50
      0:10:00  cabinet/doors/door#2 passes inspection

      cabinet: completed at 0:20:51, on time
      sign: completed at 0:12:31, on time

      orders completed: 2 of 2
      credited: 5 pieces, 1.690 m2
      scrap: 0 pieces, 0.000 m2
      awaiting inspection: 0 pieces, 0.000 m2
      new material: 1.954 m2
      packets lost: 0 of 320
      """
  })
}

test "a set from the last shift keeps its room from a more urgent order" with scenarios {
  with_tool(() => {
    expect outline_of(report_of(with_two_doors_cut())) == """
      0:00:02  Ada wins sign/plate
                 Ada offered 0.490 m2 new, done by 0:04:02
      0:00:04  Ada wins cabinet/doors
                 Ada offered 0.000 m2 new, done by 0:11:53

      cabinet: completed at 0:11:54, on time
      sign: completed at 0:03:34, on time

      orders completed: 2 of 2
      credited: 5 pieces, 1.690 m2
      scrap: 0 pieces, 0.000 m2
      awaiting inspection: 0 pieces, 0.000 m2
      new material: 0.490 m2
      packets lost: 0 of 191
      """
  })
}

test "a sheet keeps no room for a set whose rest doesn't fit it" with scenarios {
  with_tool(() => {
    var shop = with_two_doors_cut()
    shop.cutters[0].sheets[0].holes = [Rect { x: 900, y: 900, width: 50, height: 50 }]
    expect outline_of(report_of(shop)) == """
      0:00:02  Ada wins sign/plate
                 Ada offered 0.000 m2 new, done by 0:04:02

      cabinet: open, due at 2:00:00, 0 of 4 credited
        cabinet/doors: no cutter has offered room
      sign: completed at 0:03:34, on time

      orders completed: 1 of 2
      credited: 1 piece, 0.250 m2
      scrap: 0 pieces, 0.000 m2
      awaiting inspection: 0 pieces, 0.000 m2
      new material: 0.000 m2
      packets lost: 0 of 194
      """
  })
}

test "a late door keeps its turn when a cutter with no stock comes back" with scenarios {
  with_tool(() => {
    door = Part { name: "door", width: 500, height: 500, count: 2 }
    stock = one_part("stock", Part { ..door, name: "panel", count: 3 }, 60)
    var shop = ada_alone(
      [ply_board("birch", 1001, 500), Board { ..ply_board("board", 1502, 500), material: "mdf" }],
      [one_part("rush", door, 5), Order { ..stock, material: "mdf" }],
      20,
    )

    shop.cutters.push(Machine { name: "Bram", speed: 10, sheets: [] })
    shop.faults = [Fault { at: 0, node: "Bram", kind: :offline, minutes: 3 }]
    expect outline_of(report_of(shop)) == """
      0:00:00  Bram goes offline for 3 min
      0:00:32  Ada wins rush/door#1, rush/door#2
                 Ada offered 0.500 m2 new, done by 0:07:32 (late)
      0:00:34  Ada wins stock/panel#1, stock/panel#2, stock/panel#3
                 Ada offered 0.751 m2 new, done by 0:18:03
      0:03:05  Ada wins rush/door#2
                 Ada offered 0.000 m2 new, done by 0:07:33 (late)

      rush: completed at 0:07:34, late by 0:02:34
      stock: completed at 0:18:04, on time

      orders completed: 2 of 2
      credited: 5 pieces, 1.250 m2
      scrap: 0 pieces, 0.000 m2
      awaiting inspection: 0 pieces, 0.000 m2
      new material: 1.252 m2
      packets lost: 0 of 562
      """
  })
}

test "no room is kept to cut a doubtful piece again, so its set can lose its sheet" with scenarios {
  with_tool(() => {
    var shop = Workshop { ..with_cabinet_and_sign(20), inspections: [10] }
    shop.orders[0].sets[0].parts[0].count = 3
    shop.orders[1].arrives = 8
    shop.faults = [Fault { at: 6, node: "Ada", kind: :jam, minutes: 1 }]
    expect report_of(shop) == """
      == Timeline ==
      0:00:02  Ada wins cabinet/doors
                 Ada offered 1.464 m2 new, done by 0:13:02
      0:06:00  Ada jams for 1 min
      0:06:00  cabinet/doors/door#2 was under the laser
      0:06:03  Ada wins cabinet/doors
                 Ada offered 0.000 m2 new, done by 0:11:10
      0:08:02  Ada wins sign/plate
                 Ada offered 0.000 m2 new, done by 0:14:40
      0:10:00  cabinet/doors/door#2 fails inspection

      == Sheets ==
      birch at Ada: ply new sheet, 1210x1210
      AAAAAAAAAAAAAAACCCCCCCCCCCCCCC
      AAAAAAAAAAAAAAACCCCCCCCCCCCCCC
      AAAAAAAAAAAAAAACCCCCCCCCCCCCCC
      AAAAAAAAAAAAAAACCCCCCCCCCCCCCC
      AAAAAAAAAAAAAAACCCCCCCCCCCCCCC
      AAAAAAAAAAAAAAACCCCCCCCCCCCCCC
      AAAAAAAAAAAAAAACCCCCCCCCCCCCCC
      xxxxxxxxxxxxxxxDDDDDDDDDDDD...
      xxxxxxxxxxxxxxxDDDDDDDDDDDD...
      xxxxxxxxxxxxxxxDDDDDDDDDDDD...
      xxxxxxxxxxxxxxxDDDDDDDDDDDD...
      xxxxxxxxxxxxxxxDDDDDDDDDDDD...
      xxxxxxxxxxxxxxxDDDDDDDDDDDD...
      xxxxxxxxxxxxxxxDDDDDDDDDDDD...
      xxxxxxxxxxxxxxx...............
      A  cabinet/doors/door#1  600x600 at 0,0       good, not credited yet
      x  cabinet/doors/door#2  600x600 at 0,601     failed inspection
      C  cabinet/doors/door#3  600x600 at 601,0     good, not credited yet
      D  sign/plate            500x500 at 601,601   credited
      .  largest free area     108x609 at 1102,601

      == Orders ==
      cabinet: open, due at 2:00:00, 0 of 3 credited
        cabinet/doors: no cutter has offered room
      sign: completed at 0:14:41, on time

      == Scrap ==
      cabinet/doors/door#2 on birch, 600x600 at 0,601: failed inspection

      == Awaiting inspection ==
      none

      == Totals at 0:20:00 ==
      orders completed: 1 of 2
      credited: 1 piece, 0.250 m2
      scrap: 1 piece, 0.360 m2
      awaiting inspection: 0 pieces, 0.000 m2
      new material: 1.464 m2
      packets lost: 0 of 263

      """
  })
}

test "a bad piece is complained of before a repeated full name" with scenarios {
  with_tool(() => {
    tile = Part { name: "tile", width: 100, height: 100 }
    lid = BoardPiece { part: "box/lid", x: 0, y: 0, width: 100, height: 100 }
    strip = Board { ..ply_board("strip", 600, 100), pieces: [lid] }
    var shop = ada_alone([strip], [one_part("box", tile, due: 20)], 1)
    shop.orders[0].parts.push(Part { ..tile, width: 50, height: 50 })
    expect refusal_of(shop) == "the piece box/lid on sheet strip isn't of an uncredited part"
  })
}
