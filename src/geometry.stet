// Rectangles, in millimeters from a sheet's top left corner.

pub type Offset = Int where 0 <= it <= 1_000_000
pub type Length = Int where 1 <= it <= 1_000_000

pub data Rect { x: Offset, y: Offset, width: Length, height: Length }

pub fn Rect.right(self) -> Int { @x + @width }
pub fn Rect.bottom(self) -> Int { @y + @height }
pub fn Rect.area(self) -> Int { @width * @height }
pub fn Rect.perimeter(self) -> Int { 2 * (@width + @height) }

pub fn Rect.contains(self, inner: Rect) -> Bool {
  claim every x: Int, y: Int {
    if result and covers(inner, x, y) { covers(self, x, y) }
  }

  // It's only false if a corner sticks out.
  claim result
    or not covers(self, inner.x, inner.y)
    or not covers(self, inner.x + inner.width - 1, inner.y + inner.height - 1)

  @x <= inner.x and @y <= inner.y and inner.right() <= @right() and inner.bottom() <= @bottom()
}

// Whether a strip at least `kerf` wide separates the two.
pub fn are_apart(a: Rect, b: Rect, kerf: Offset) -> Bool {
  // No square millimeter is in both.
  claim every x: Int, y: Int { not (result and covers(a, x, y) and covers(b, x, y)) }

  // Nor is one of a within a kerf of one of b.
  claim every a_x: Int, a_y: Int, b_x: Int, b_y: Int {
    if result and covers(a, a_x, a_y) and covers(b, b_x, b_y) {
      (a_x - b_x).abs() > kerf or (a_y - b_y).abs() > kerf
    }
  }

  // It asks for no more room than that: if it's false, these two points are too near.
  spec near_a = (max(a.x, min(b.x, a.right() - 1)), max(a.y, min(b.y, a.bottom() - 1)))
  spec near_b = (max(b.x, min(a.x, b.right() - 1)), max(b.y, min(a.y, b.bottom() - 1)))
  claim if not result {
    covers(a, near_a.0, near_a.1)
      and covers(b, near_b.0, near_b.1)
      and (near_a.0 - near_b.0).abs() <= kerf
      and (near_a.1 - near_b.1).abs() <= kerf
  }

  a.right() + kerf <= b.x
    or b.right() + kerf <= a.x
    or a.bottom() + kerf <= b.y
    or b.bottom() + kerf <= a.y
}

pub spec fn covers(rect: Rect, x: Int, y: Int) -> Bool {
  rect.x <= x < rect.x + rect.width and rect.y <= y < rect.y + rect.height
}
