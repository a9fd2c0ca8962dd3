// The file that describes a workshop, its orders and what goes wrong. Times there are in minutes.
import json { Json }
import ./cutter { Speed }
import ./geometry { Length, Offset, Rect }

// The node that a fault names to strike the order desk.
pub const desk_name = "desk"

// An order can be overdue when a shift starts.
pub const earliest_due = -1_000_000

pub type Name = Text where is_name(it), "can't be blank or have control characters"
pub type Minutes = Int where 0 <= it <= 1_000_000
pub type Deadline = Int where earliest_due <= it <= 1_000_000
pub type Count = Int where 1 <= it <= 10_000
pub type Percent = Int where 0 <= it <= 100
pub type PercentCut = Int where 0 <= it <= 99
pub type Delay = Int where 1 <= it <= 1_000_000
pub type SetParts = List<Part> where not it.is_empty(), "can't be empty"

pub data Workshop {
  minutes: Minutes = 480,  // How long to simulate.
  kerf: Offset = 1,
  network: Weather = Weather {},
  cutters: List<Machine>,
  orders: List<Order>,
  faults: List<Fault> = [],
  inspections: List<Minutes> = [],  // When the inspector makes a round.
}

pub data Weather {
  loss_percent: Percent = 0,
  repeat_percent: Percent = 0,
  max_delay_seconds: Delay = 1,
}

// A cutter as the file describes it. In a run it becomes a Station, which holds a Cutter.
pub data Machine { name: Name, speed: Speed, sheets: List<Board> }

// A sheet or offcut as the file describes it, which a run never changes. Its cutter gets it as
// Stock.
pub data Board {
  name: Name,
  material: Name,
  width: Length,
  height: Length,
  is_offcut: Bool = false,
  holes: List<Rect> = [],
  pieces: List<BoardPiece> = [],
}

// A piece that was cut in an earlier shift, for a part that has no credit yet.
pub data BoardPiece {
  part: Text,  // Its full name.
  x: Offset,
  y: Offset,
  width: Length,
  height: Length,
  percent_cut: PercentCut? = none,  // Only a doubtful piece has this.
}

pub data Order {
  name: Name,
  material: Name,
  arrives: Minutes = 0,
  due: Deadline,
  parts: List<Part> = [],
  sets: List<MatchedSet> = [],
  credited: List<Text> = [],  // The full names of the loose parts and sets that need no cutting.
}

pub data Part { name: Name, width: Length, height: Length, count: Count = 1, can_turn: Bool = true }
pub data MatchedSet { name: Name, parts: SetParts }

// A fault with no `minutes` is never mended.
pub data Fault { at: Minutes, node: Name, kind: FaultKind, minutes: Minutes? = none }

pub type FaultKind =
  | jam        // The laser stops, but the cutter can still talk.
  | power_cut  // The node stops, and restarts with only what it saved.
  | offline    // The node works on, but no packet reaches it or leaves it.

pub Workshop is Json

pub data Invalid { message: Text }

pub fn BoardPiece.rect(self) -> Rect { Rect { x: @x, y: @y, width: @width, height: @height } }

fn is_name(text: Str) -> Bool {
  not text.is_blank() and not text.char_list().any(char => char.is_unsafe_to_print())
}

// Checks only each field by itself. Catalog.new checks that they agree with each other.
pub fn parse(contents: [u8]) -> Workshop {
  json.decode_strict<Workshop>(contents) catch e { fail Invalid { message: "{e}" } }
}

// The file, laid out to be edited by hand. Each item of a list starts a line.
pub fn Workshop.file_text(self) -> Text {
  file = json.parse(json.encode(self)) catch _ { panic("what json writes, it can read") }
  :object(fields) = file.root().value() else panic("a workshop is a record")
  "\{\n  {fields.map(field => field_text(field, "  ")).join(",\n  ")}\n}\n"
}

fn field_text(field: json.Member, indent: Str) -> Text {
  "{json.quote(field.name)}: {value_text(field.value, indent)}"
}

fn value_text(node: json.Node, indent: Str) -> Text {
  match node.value() {
    :object(fields) => "\{{fields.map(field => field_text(field, indent)).join(", ")}}"
    :list(items) => {
      inner = "{indent}  "
      lines = items.map(item => "\n{inner}{value_text(item, inner)}")
      if lines.is_empty() { "[]" } else { "[{lines.join(",")}\n{indent}]" }
    }
    else => node.json()
  }
}
