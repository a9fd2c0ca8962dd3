import ./catalog { Catalog }
import ./outcome
import ./simulation { simulate_workshop }
import ./workshop { Board, Machine, MatchedSet, Order, Part, Workshop }

// Most of these mean something in a full name or in SVG.
const name_characters = "a/#<&"

fn name_from(picks: [u8]) -> Text {
  var name = ""
  for pick in picks { name.push(name_characters[Int(pick) % name_characters.size]) }
  name
}

fn text_element(text: Str) -> Text { ">{text.replace("&", "&amp;").replace("<", "&lt;")}</text>" }

test "a piece is labeled with its part's name and its order's, whatever they are" (
  names: [[u8; 4]; 3],
  is_in_set: Bool,
) {
  part = Part { name: name_from(names[0]), width: 100, height: 100 }
  var order = Order { name: name_from(names[1]), material: "oak", due: 1 }
  if is_in_set {
    order.sets = [MatchedSet { name: name_from(names[2]), parts: [part] }]
  } else {
    order.parts = [part]
  }

  board = Board { name: "full", material: "oak", width: 100, height: 100 }
  machine = Machine { name: "Ann", speed: 100, sheets: [board] }
  shop = Workshop { minutes: 1, cutters: [machine], orders: [order] }
  picture = draw(outcome.sheets(simulate_workshop(Catalog(shop), 1)))
  [.., first, second, _size, _end] = picture.text().lines() else panic("it has a label")
  expect first.ends_with(text_element(part.name)) and second.ends_with(text_element(order.name))
}
