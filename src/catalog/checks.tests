// The complaints about pieces, full names and credits are tested in scenes/refusals.tests.
import ../workshop { parse }

// The message for the example with one text replaced.
fn complaint(from: Str, to: Str) -> Text {
  _ = Catalog(parse(example.replace(from, to))) catch e { return e.message }
  "accepted"
}

test "a file that contradicts itself is refused" {
  expect complaint(`"Bram"`, `"Ada"`) == "two cutters are named Ada"
  expect complaint(`"Bram"`, `"desk"`) == "a cutter can't be named desk"
  expect complaint("bram-strip", "ada-birch") == "two sheets are named ada-birch"
  expect complaint("signs", "cabinet") == "two orders are named cabinet"
  expect complaint(`"y": 380`, `"y": 381`) == "sheet cleo-birch has a hole that goes over its edge"
  expect complaint(`"node": "Cleo"`, `"node": "desk"`) == "the desk has no laser to jam"
  expect complaint(`"node": "Ada"`, `"node": "Eve"`)
    == "a fault names Eve, which is neither a cutter nor desk"
  expect complaint(`{"name": "plate", "width": 240, "height": 95, "count": 6}`, "")
    == "order signs has no parts"
}

test "a bad value or a misspelled field is refused, with its place" {
  expect complaint(`"width": 580`, `"width": 0`).contains("orders[0].parts[0].width")
  expect complaint(`"due": 40`, `"due": -1000001`).contains("orders[0].due")
  expect complaint(`"arrives": 20`, `"arrives": -1`).contains("orders[2].arrives")
  expect complaint(`"Bram"`, `"Br\u001bam"`).contains("cutters[1].name")
  expect complaint("is_offcut", "offcut").contains("offcut")
}

test "of several mistakes, the complaint is of the one that's checked first" {
  mistakes: List<(Str, Str)> = [
    (`"Bram"`, `"Ada"`),
    ("bram-strip", "ada-birch"),
    ("signs", "cabinet"),
    (`"y": 380`, `"y": 381`),
    (`{"name": "plate", "width": 240, "height": 95, "count": 6}`, ""),
    (`"node": "Cleo"`, `"node": "desk"`),
    (
      `"height": 260,`,
      `"height": 260, "pieces": [{"part": "x", "x": 0, "y": 0, "width": 1, "height": 1}],`,
    ),
    (`"right"`, `"left"`),
    (`"due": 40,`, `"due": 40, "credited": ["x"],`),
  ]

  var file: Text = example
  for (from, to) in reverse mistakes {
    file = file.replace(from, to)
    expect complaint(from, to) != "accepted"
    expect Catalog(parse(file)) fails Invalid { message: complaint(from, to) }
  }
}
