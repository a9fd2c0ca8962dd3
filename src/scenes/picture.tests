// What --svg draws.
import json
import server/scenarios { read_file, run_command }
import ../main { with_tool }
import ../shops { first_leaf, handover, with_strip }
import ../workshop { Part, Workshop }

fn picture_of(shop: Workshop) -> Text {
  expect run_command("run - --svg out.svg", input: json.encode(shop)).exit_code == 0
  read_file("out.svg") else panic("it was saved")
}

test "the picture has each piece in its place, with its name escaped" with scenarios {
  with_tool(() => {
    picture = picture_of(handover("<&"))
    expect picture.contains(
      `<rect x="180.00" y="78.00" width="156.00" height="17.33" fill="#ffd04d"`
    )
    expect picture.contains("<title>box/&lt;&amp;#2: awaiting inspection</title>")
  })
}

test "the picture labels a part and its order in full, even if their names have slashes"
    with scenarios {
  with_tool(() => {
    var shop = handover()
    shop.orders[0].name = "2027/14"
    shop.orders[0].parts = [Part { name: "3/4 slat", width: 180, height: 40 }]
    for edit machine in shop.cutters { machine.sheets[0].width = 300 }
    picture = picture_of(shop)
    expect picture.contains(">3/4 slat</text>") and picture.contains(">2027/14</text>")
  })
}

test "the picture has no character that XML forbids" with scenarios {
  with_tool(() => {
    picture = picture_of(handover(each("sl\u{fffe}t", "sl\u{ffff}t")))
    expect picture.contains("<title>box/sl\u{fffd}t#1: credited</title>")
  })
}

test "the picture shows a piece from an earlier shift, though nothing is cut" with scenarios {
  with_tool(() => {
    picture = picture_of(Workshop { ..with_strip([first_leaf]), minutes: 0 })
    expect picture.contains("strip at Bram: ply offcut, 600x200")
    expect picture.contains("<title>chest/doors/leaf#1: good, not credited yet</title>")
  })
}
