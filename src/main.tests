// These tests run the real main on a simulated machine.
import server/scenarios { CommandResult, read_file, run_command }

const example: Str = embed "../examples/workshop.json"

// Ann jams in the second of three parts, and Bo takes over the third.
const handover = """
  \{"minutes": 5, "kerf": 0,
   "cutters": [
     \{"name": "Ann", "speed": 10, "sheets": [
       \{"name": "strip", "material": "oak", "width": 600, "height": 20, "is_offcut": true}]},
     \{"name": "Bo", "speed": 10, "sheets": [
       \{"name": "full", "material": "oak", "width": 600, "height": 40}]}],
   "orders": [\{"name": "box", "material": "oak", "due": 30, "parts": [
     \{"name": "slat", "width": 180, "height": 20, "count": 3}]}],
   "faults": [\{"at": 1, "node": "Ann", "kind": "jam"}]}
  """

const handover_report = """
  == Timeline ==
  0:00:02  Ann wins box/slat#1, box/slat#2, box/slat#3
             Ann offered 0.000 m2 new, done by 0:03:02
             Bo offered 0.024 m2 new, done by 0:03:02
  0:01:00  Ann jams for good
  0:01:00  box/slat#2 was under the laser
  0:01:03  Bo wins box/slat#3
             Bo offered 0.024 m2 new, done by 0:02:23

  == Sheets ==
  strip at Ann: oak offcut, 600x20
  AAAAAAAAAAAAAAAAAA??????????????????........................
  A  box/slat#1         180x20 at 0,0    credited
  ?  box/slat#2         180x20 at 180,0  awaiting inspection
  .  largest free area  240x20 at 360,0

  full at Bo: oak new sheet, 600x40
  AAAAAAAAAAAAAAAAAA..........................................
  ............................................................
  A  box/slat#3         180x20 at 0,0    credited
  .  largest free area  420x40 at 180,0

  == Orders ==
  box: open, due at 0:30:00, 2 of 3 credited
    box/slat#2: waiting for inspection

  == Scrap ==
  none

  == Awaiting inspection ==
  box/slat#2 on strip, 180x20 at 180,0: awaiting inspection

  == Totals at 0:05:00 ==
  orders completed: 0 of 1
  credited: 2 pieces, 0.007 m2
  scrap: 0 pieces, 0.000 m2
  awaiting inspection: 1 piece, 0.004 m2
  new material: 0.024 m2
  packets lost: 0 of
  """

fn with_tool(scene: fn()) {
  scenarios.run(main, autostart: false, files: [("example.json", example)], scene)
}

test "the whole report of a small handover" with scenarios {
  with_tool(() => {
    result = run_command("run -", input: handover)
    expect result.exit_code == 0 and result.stderr == ""
    expect result.stdout.cut_last(' ').0 == handover_report
  })
}

test "a late order says how late it was" with scenarios {
  with_tool(() => {
    late = handover.replace(`"due": 30`, `"due": 0`).replace(`"at": 1`, `"at": 9`)
    expect run_command("run -", input: late).stdout
      .contains("box: completed at 0:02:34, late by 0:02:34")
  })
}

test "a seed repeats a run, and another seed changes it" with scenarios {
  with_tool(() => {
    first = run_command("run example.json --seed 7")
    expect first.exit_code == 0 and first.stdout.contains("orders completed: 3 of 4")
    expect run_command("run example.json --seed 7") == first
    expect run_command("run example.json --seed 8") != first
  })
}

test "an invented workshop can be run" with scenarios {
  with_tool(() => {
    invented = run_command("invent --seed 5 --cutters 2 --orders 3").stdout
    expect run_command("run -", input: invented).stdout.contains("orders completed: 3 of 3")
  })
}

test "a workshop with no cutters leaves its orders open" with scenarios {
  with_tool(() => {
    order = `{"name": "a", "material": "oak", "due": 1, "parts": [{"name": "b", "width": 1, "height": 1}]}`
    result =
      run_command("run -", input: "\{\"minutes\": 1, \"cutters\": [], \"orders\": [{order}]}")
    expect result.exit_code == 0 and result.stdout.contains("a/b: waiting for offers")
  })
}

test "a missing or invalid file is refused" with scenarios {
  with_tool(() => {
    expect run_command("run x")
      == CommandResult { exit_code: 2, stderr: "recut: \"x\": no such file or folder\n" }
    expect run_command("run -", input: handover.replace("Bo", "Ann"))
      == CommandResult { exit_code: 2, stderr: "recut: two cutters are named Ann\n" }
    expect run_command("invent --cutters 0").exit_code == 2
  })
}

test "the picture has each piece in its place, with its name escaped" with scenarios {
  with_tool(() => {
    expect run_command("run - --svg out.svg", input: handover.replace("slat", "<&")).exit_code == 0
    picture = read_file("out.svg") else panic("it was saved")
    expect picture.contains(
      `<rect x="180.00" y="78.00" width="156.00" height="17.33" fill="#ffd04d"`
    )
    expect picture.contains("<title>box/&lt;&amp;#2: awaiting inspection</title>")
  })
}

test "the picture can't replace the workshop file" with scenarios {
  with_tool(() => {
    expect run_command("run example.json --svg ./example.json").exit_code == 2
    expect read_file("example.json") == example
  })
}
