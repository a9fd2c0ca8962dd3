// Which files are refused, and with what complaint.
import json
import random
import server/scenarios { CommandResult, run_command }
import ../geometry { Rect }
import ../main { refusal_of, report_of, with_tool }
import ../shops {
  ada_alone, first_leaf, one_part, ply_board, shelf, side, with_box, with_credits,
  with_small_sheets, with_strip,
}
import ../workshop { Board, BoardPiece, MatchedSet, Order, Part }

// So few names that they often clash, by their slashes and numbers too.
const clashing_names: List<Text> = ["a", "b", "c", "a#1", "a#2", "a/a", "a/b", "b/a#2"]

// Draws some parts, and notes the full name of each copy.
fn drawn_parts(
  edit rng: random.Rng,
  count: Int,
  prefix: Str,
  edit names: List<Text>,
) -> List<Part> {
  List.filled_by(count, _ => {
    part = Part { ..side, name: clashing_names[rng.below(8)], count: rng.between(1, 2) }
    endings: List<Text> = if part.count == 1 { [""] } else { ["#1", "#2"] }
    for ending in endings { names.push("{prefix}/{part.name}{ending}") }
    part
  })
}

test "a file in which two things have the same full name is refused" with scenarios {
  with_tool(() => {
    lid = MatchedSet { name: "lid", parts: [Part { ..side, name: "flap", count: 2 }] }
    (shop, name) = each(
      (with_box([side, Part { ..side, width: 200 }]), "box/side"),
      (
        with_box([Part { ..side, count: 2 }, Part { ..side, name: "side#2", width: 200 }]),
        "box/side#2",
      ),
      (with_box([Part { ..side, name: "lid" }], [lid]), "box/lid"),
      (with_box([], [lid, lid]), "box/lid"),
      (with_box([Part { ..side, name: "lid/flap#1" }], [lid]), "box/lid/flap#1"),
    )

    expect run_command("run -", input: json.encode(shop))
      == CommandResult { exit_code: 2, stderr: "recut: two parts or sets are named {name}\n" }
  })
}

test "a file is refused just if a full name is repeated, and that name is given" (seed: Int)
    with scenarios {
  with_tool(() => {
    var rng = random.new(seed), shop = with_small_sheets([], 0), names = List<Text>()
    for name in ["a", "a/a", "a/b"] {
      parts = drawn_parts(edit rng, rng.between(1, 2), name, edit names)
      var order = Order { ..shelf, name, parts }
      for _ in 0..rng.between(0, 2) {
        set_name = clashing_names[rng.below(8)]
        names.push("{name}/{set_name}")
        members = drawn_parts(edit rng, rng.between(1, 2), "{name}/{set_name}", edit names)
        order.sets.push(MatchedSet { name: set_name, parts: members })
      }

      shop.orders.push(order)
      repeats = names.filter(full => names.count(other => other == full) > 1)
      result = run_command("run -", input: json.encode(shop))
      expect result.exit_code == if repeats.is_empty() { 0 } else { 2 }
      expect repeats.is_empty() or repeats.any(full => result.stderr.ends_with(" named {full}\n"))
    }
  })
}

test "a credit that's repeated, or isn't for one of its order's own, is refused" with scenarios {
  with_tool(() => {
    expect refusal_of(with_credits(["box/lid", "box/side#1", "box/lid"]))
      == "box/lid is credited twice"

    name: Text = each("box/side", "box/side#3", "side#1", "box/lid/flap#1", "shelf/p", "box")
    expect refusal_of(with_credits([name]))
      == "{name} is credited, but isn't a loose part or a set of order box"
  })
}

test "a credit doesn't hide a repeated full name" with scenarios {
  with_tool(() => {
    var shop = with_credits(["box/lid"])
    name: Text = each("lid", "lid/flap#1")
    shop.orders[0].parts.push(Part { ..side, name })
    expect refusal_of(shop) == "two parts or sets are named box/{name}"
  })
}

test "a piece that isn't of an uncredited part is refused" with scenarios {
  with_tool(() => {
    part: Text = each("chest/doors", "chest/doors/leaf", "chest/doors/leaf#3", "leaf#1")
    expect refusal_of(with_strip([BoardPiece { ..first_leaf, part }]))
      == "the piece {part} on sheet strip isn't of an uncredited part"

    var shop = with_strip([first_leaf])
    shop.orders[0].credited = ["chest/doors"]
    expect refusal_of(shop).ends_with("leaf#1 on sheet strip isn't of an uncredited part")
  })
}

test "a piece has to be of its part's material and size, and turned only if it may be"
    with scenarios {
  with_tool(() => {
    expect refusal_of(with_strip([BoardPiece { ..first_leaf, width: each(199, 201) }]))
      == "the piece chest/doors/leaf#1 on sheet strip hasn't its part's size"

    var shop = with_strip([BoardPiece { ..first_leaf, width: 100, height: 200 }])
    _ = report_of(shop)
    shop.orders[0].sets[0].parts[0].can_turn = false
    expect refusal_of(shop) == "the piece chest/doors/leaf#1 on sheet strip hasn't its part's size"

    shop = with_strip([first_leaf])
    shop.orders[0].material = "oak"
    expect refusal_of(shop)
      == "the piece chest/doors/leaf#1 on sheet strip is on the wrong material"
  })
}

test "a piece may touch the edge, but not go over it" with scenarios {
  with_tool(() => {
    corner = BoardPiece { ..first_leaf, x: 400, y: 100 }
    _ = report_of(with_strip([corner]))
    over = each(BoardPiece { ..corner, x: 401 }, BoardPiece { ..corner, y: 101 })
    expect refusal_of(with_strip([over]))
      == "the piece chest/doors/leaf#1 on sheet strip goes over the edge"
  })
}

test "a piece has to be a kerf from each hole and from each other piece" with scenarios {
  with_tool(() => {
    (x, is_hole) = (each(201, 202), each(false, true))
    var shop = with_strip([first_leaf])
    edit strip = shop.cutters[1].sheets[0]
    if is_hole {
      strip.holes.push(Rect { x, y: 0, width: 50, height: 50 })
    } else {
      strip.pieces.insert(0, BoardPiece { ..first_leaf, part: "chest/doors/leaf#2", x })
    }

    if x == 202 {
      _ = report_of(shop)
    } else {
      expect refusal_of(shop)
        == "the piece chest/doors/leaf#1 on sheet strip is within a kerf of a hole or another piece"
    }
  })
}

test "a doubtful piece is from 0 to 99 percent cut" with scenarios {
  with_tool(() => {
    file = json.encode(with_strip([BoardPiece { ..first_leaf, percent_cut: 50 }]))
    (percent, exit_code) = each((-1, 2), (0, 0), (99, 0), (100, 2))
    input = file.replace(`"percent_cut":50`, "\"percent_cut\":{percent}")
    expect run_command("run -", input: input).exit_code == exit_code
  })
}

test "a bad piece is complained of before a repeated full name" with scenarios {
  with_tool(() => {
    tile = Part { name: "tile", width: 100, height: 100 }
    lid = BoardPiece { part: "box/lid", x: 0, y: 0, width: 100, height: 100 }
    strip = Board { ..ply_board("strip", 600, 100), pieces: [lid] }
    var shop = ada_alone([strip], [one_part("box", tile, due: 20)], 1)
    shop.orders[0].parts.push(Part { ..tile, width: 50, height: 50 })
    expect refusal_of(shop) == "the piece box/lid on sheet strip isn't of an uncredited part"
  })
}
