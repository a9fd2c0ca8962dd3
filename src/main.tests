// How the tests run the real main on a simulated machine, and the tests of its options and files.
// Whole runs are tested in scenes/, by subject.
import server/scenarios { CommandResult, read_file, run_command, write_file }
import ./shops { handover }
import ./workshop { Workshop }

const example: Str = embed "../examples/workshop.json"
const first_run: Str = embed "../examples/jam.json"
const readme: Str = embed "../README.md"

pub fn with_tool(scene: fn()) {
  scenarios.run(main, autostart: false, files: [("example.json", example)], scene)
}

pub fn report_of(shop: Workshop, seed: Int = 1) -> Text {
  result = run_command("run - --seed {seed}", input: json.encode(shop))
  expect result.exit_code == 0 and result.stderr == ""
  result.stdout
}

pub fn refusal_of(shop: Workshop) -> Text {
  result = run_command("run -", input: json.encode(shop))
  expect result.exit_code == 2 and result.stdout == ""
  result.stderr.trim_prefix("recut: ").trim_end()
}

// The lines under one of a report's titles.
pub fn section(report: Str, title: Str) -> Text {
  (_, some(rest)) = report.cut_text("== {title} ==\n") else panic("there's such a section")
  rest.cut_text("\n\n==").0
}

// A report's timeline, orders and totals.
pub fn outline_of(report: Str) -> Text {
  (_, some(totals)) = report.cut_text("== Totals at ") else panic("a report has totals")
  amounts = totals.lines()[1..].join("\n")
  "{section(report, "Timeline")}\n\n{section(report, "Orders")}\n\n{amounts}"
}

test "README.md shows its first run's file and report as they are" with scenarios {
  with_tool(() => {
    report = run_command("run -", input: first_run).stdout
    expect readme.contains("```json\n{first_run}```") and readme.contains("```text\n{report}```")
  })
}

test "a seed repeats a run, and another seed changes it" with scenarios {
  with_tool(() => {
    first = run_command("run example.json --seed 7")
    expect first.exit_code == 0 and first.stdout.contains("orders completed: 3 of 4")
    expect run_command("run example.json --seed 7") == first
    expect run_command("run example.json --seed 8") != first
  })
}

test "an invented workshop can be run" with scenarios {
  with_tool(() => {
    invented = run_command("invent --seed 5 --cutters 2 --orders 3").stdout
    expect run_command("run -", input: invented).stdout.contains("orders completed: 3 of 3")
  })
}

test "a missing or invalid file is refused" with scenarios {
  with_tool(() => {
    expect run_command("run x")
      == CommandResult { exit_code: 2, stderr: "recut: \"x\": no such file or folder\n" }

    var shop = handover()
    shop.cutters[1].name = "Ann"
    expect run_command("run -", input: json.encode(shop))
      == CommandResult { exit_code: 2, stderr: "recut: two cutters are named Ann\n" }
    expect run_command("invent --cutters 0").exit_code == 2
  })
}

test "--min-offcut needs --next, and a whole number from 1 to 1,000,000" with scenarios {
  with_tool(() => {
    alone = run_command("run example.json --min-offcut 100")
    expect alone.exit_code == 2 and alone.stdout == "" and alone.stderr.contains("needs --next")

    for mm in ["0", "-1", "1000001", "1.5", "1e2", "wide", "99999999999999999999", ""] {
      result = run_command("run example.json --next next.json --min-offcut {mm}")
      expect result.exit_code == 2
        and result.stdout == ""
        and result.stderr.contains("--min-offcut")
      expect read_file("next.json") is none
    }

    for mm in [1, 1_000_000] {
      expect run_command("run example.json --next next.json --min-offcut {mm}").exit_code == 0
    }
  })
}

test "the picture can't replace the workshop file" with scenarios {
  with_tool(() => {
    expect run_command("run example.json --svg ./example.json").exit_code == 2
    expect read_file("example.json") == example
  })
}

test "the next file can't replace the workshop file" with scenarios {
  with_tool(() => {
    expect run_command("run example.json --next {each("example.json", "./example.json")}")
      == CommandResult { exit_code: 2, stderr: "recut: --next would replace the workshop file\n" }
    expect read_file("example.json") == example
  })
}

test "the next file can't replace the picture, whether or not that's there yet" with scenarios {
  with_tool(() => {
    if each(false, true) { write_file("out", "yesterday's") }
    before = read_file("out")
    expect run_command("run example.json --svg out --next {each("out", "./out")}")
      == CommandResult { exit_code: 2, stderr: "recut: --next would replace the picture\n" }
    expect read_file("out") == before

    expect run_command("run example.json --svg out.svg --next out")
      == run_command("run example.json")
    expect run_command("run out").exit_code == 0
  })
}

test "a refused file leaves an earlier next file alone, and a failed save exits with 2"
    with scenarios {
  with_tool(() => {
    write_file("next.json", "yesterday's")
    var shop = handover()
    shop.cutters[1].name = "Ann"
    expect run_command("run - --next next.json", input: json.encode(shop)).exit_code == 2
    expect read_file("next.json") == "yesterday's"
    expect run_command("run example.json --next missing/next.json").exit_code == 2
  })
}
