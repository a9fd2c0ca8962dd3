// A picture of the sheets, as SVG. All are drawn to one scale.
import markup
import ./geometry { Rect }
import ./outcome { Fate, PieceOutcome, SheetOutcome }
import ./report { dimensions, sheet_title }

// In pixels. The sheets are in two columns, and the largest fills a cell.
const cell_width = 520
const cell_height = 400
const margin = 24
const title_height = 22
const legend_height = 56
const letter_width = 6.5

const sheet_color = "#f3e9d6"
const hole_color = "#5b5b5b"
const reserved_color = "#d9d2e9"

table color(fate: Fate) -> Str {
  :credited  => "#8fcf9a"
  :held      => "#a8cdf0"
  :being_cut => "#b08ee0"
  :doubtful  => "#ffd04d"
  :rejected  => "#ee8277"
  :surplus   => "#f3b98f"
}

// Where a sheet's corner is in the picture, and the pixels for each millimeter.
data Frame { x: Int, y: Int, scale: F64 }

pub fn draw(sheets: [SheetOutcome]) -> Html {
  scale = sheets
      .map(
        sheet => min(
          F64(cell_width) / F64(sheet.board.width),
          F64(cell_height) / F64(sheet.board.height),
        )
      )
      .min_by(fit => fit)
    else 1.0

  var shapes = legend(), top = legend_height
  for row in sheets.chunks(2) {
    var tallest = 0
    for column, sheet in row {
      frame = Frame { x: margin + column * (cell_width + margin), y: top + title_height, scale }
      shapes.append(draw_sheet(sheet, frame))
      tallest =
        max(tallest, (F64(sheet.board.height) * scale).ceil().to_int_clamped(0, cell_height))
    }

    top += title_height + tallest + margin
  }

  width = 2 * cell_width + 3 * margin
  """
    <svg xmlns="http://www.w3.org/2000/svg" width="{width}" height="{top}" viewBox="0 0 {width} {top}" font-family="sans-serif" font-size="11">
    <rect width="{width}" height="{top}" fill="white"/>
    {shapes}</svg>

    """
}

fn legend() -> List<Html> {
  keys = Fate.all.map(fate => (color(fate), fate.text))
    + [(reserved_color, "reserved"), (hole_color, "old hole")]
  var shapes = List<Html>(), x = margin
  for (fill, text) in keys {
    shapes.push("<rect x=\"{x}\" y=\"20\" width=\"14\" height=\"14\" fill=\"{fill}\"/>")
    shapes.push("<text x=\"{x + 20}\" y=\"31\">{text}</text>\n")
    x += 44 + 6 * text.size
  }

  shapes
}

fn draw_sheet(sheet: SheetOutcome, frame: Frame) -> List<Html> {
  whole = Rect { x: 0, y: 0, width: sheet.board.width, height: sheet.board.height }
  var shapes = List<Html>()
  shapes.push(
    "<text x=\"{frame.x}\" y=\"{frame.y - 7}\" font-size=\"13\">{sheet_title(sheet)}</text>\n"
  )
  shapes.push(frame.box(whole, sheet_color, sheet.board.name))
  for hole in sheet.board.holes { shapes.push(frame.box(hole, hole_color, "old hole")) }
  for rect in sheet.reserved { shapes.push(frame.box(rect, reserved_color, "reserved")) }
  for piece in sheet.pieces {
    shapes.push(frame.box(piece.rect, color(piece.fate), "{piece.name}: {piece.fate.text}"))
    shapes.append(frame.label(piece))
  }

  shapes
}

fn Frame.pixels(self, millimeters: Int) -> F64 { F64(millimeters) * @scale }

fn Frame.box(self, rect: Rect, fill: Str, tooltip: Str) -> Html {
  x = (F64(@x) + @pixels(rect.x)).to_fixed(2)
  y = (F64(@y) + @pixels(rect.y)).to_fixed(2)
  width = @pixels(rect.width).to_fixed(2)
  height = @pixels(rect.height).to_fixed(2)
  """
    <rect x="{x}" y="{y}" width="{width}" height="{height}" fill="{fill}" stroke="#444" stroke-width="0.6"><title>{tooltip}</title></rect>

    """
}

// The part's name, its order and its size, as far as there's room for them inside it.
fn Frame.label(self, piece: PieceOutcome) -> List<Html> {
  lines: List<Text> = [piece.own_name, piece.order_name, dimensions(piece.rect)]
  var texts = List<Html>()
  for at, line in lines {
    baseline = F64(12 * (at + 1))
    is_too_long = F64(line.char_count()) * letter_width + 4.0 > @pixels(piece.rect.width)
    if is_too_long or baseline + 3.0 > @pixels(piece.rect.height) { break }

    x = (F64(@x + 3) + @pixels(piece.rect.x)).to_fixed(2)
    y = (F64(@y) + @pixels(piece.rect.y) + baseline).to_fixed(2)
    texts.push("<text x=\"{x}\" y=\"{y}\">{line}</text>\n")
  }

  texts
}
