// The small squares that the ground is divided into, and which of them a body covers.
import shading { Quad, Vec2, vec2 }
import ../rules/ledger { Square }

// In meters.
pub const square_size: F32 = 0.5

// The squares are numbered row by row, on a grid that's far larger than any junction.
const columns = 1024

// A rectangle on the ground. `half_size` is half its length and half its width.
pub data Body { center: Vec2, heading: Vec2, half_size: Vec2 }

fn line_of(meters: F32) -> Int {
  (meters / square_size).floor().to_int_clamped(-columns / 2, columns / 2 - 1) + columns / 2
}

fn middle_of(line: Int) -> F32 { (F32(line - columns / 2) + 0.5) * square_size }

pub fn square_at(at: Vec2) -> Square { line_of(at.y) * columns + line_of(at.x) }

pub fn center_of(square: Square) -> Vec2 {
  vec2(middle_of(square % columns), middle_of(square / columns))
}

// Every square that the body overlaps, however slightly.
pub fn Body.squares(self) -> List<Square> {
  slant = @heading.map(part => part.abs())
  reach = vec2(slant.dot(@half_size), slant.dot(vec2(@half_size.y, @half_size.x)))

  // A square overlaps the body if its middle is inside a body that's larger by this much.
  slack = (slant.x + slant.y) * square_size / 2
  var squares = List<Square>()
  for row in line_of(@center.y - reach.y)..=line_of(@center.y + reach.y) {
    for column in line_of(@center.x - reach.x)..=line_of(@center.x + reach.x) {
      (x, y) = (middle_of(column) - @center.x, middle_of(row) - @center.y)
      (along, across) = (x * @heading.x + y * @heading.y, y * @heading.x - x * @heading.y)
      if along.abs() <= @half_size.x + slack and across.abs() <= @half_size.y + slack {
        squares.push(row * columns + column)
      }
    }
  }

  squares
}

// The corners, the middles of the sides, and the center.
pub fn Body.outline(self) -> List<Vec2> {
  List.filled_by(9, k => {
    @center + (@half_size * vec2(F32(k % 3 - 1), F32(k / 3 - 1))).rotate(@heading)
  })
}

// Whether a place is inside the body, once that's been grown by a margin on every side.
pub fn Body.is_within(self, margin: F32, at: Vec2) -> Bool {
  (x, y) = (at.x - @center.x, at.y - @center.y)
  (x * @heading.x + y * @heading.y).abs() < @half_size.x + margin
    and (y * @heading.x - x * @heading.y).abs() < @half_size.y + margin
}

// The rectangle that reaches this far beyond the body, along it and across it.
pub fn Body.quad(self, along: F32, across: F32) -> Quad {
  Quad {
    center: @center,
    across: @heading * (@half_size.x + along),
    down: @heading.perpendicular() * (@half_size.y + across),
  }
}
