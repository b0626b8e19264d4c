// The shapes of the charges and lines that the tests paint.

pub type Shape = stripe | bend | square | roundel | star
pub type ChargeSize = Int where 3 <= it <= 10

// Whether a shape in the middle of a 48 by 48 scan covers a pixel. `size` is its width, except that
// a star's points are twice that long.
pub fn Shape.covers(self, size: Int, column: Int, row: Int) -> Bool {
  middle = 24.0 + F64(size % 2) / 2.0
  (x, y, half) = (F64(column) + 0.5 - middle, F64(row) + 0.5 - middle, F64(size) / 2.0)
  match self {
    :stripe => x.abs() < half and y.abs() < 16.0
    :bend => (0.8 * x + 0.6 * y).abs() < half and (0.8 * y - 0.6 * x).abs() < 16.0
    :square => x.abs() < half and y.abs() < half
    :roundel => x * x + y * y < half * half + 0.5
    :star => {
      sides = [0.0, 72.0, 144.0, 216.0, 288.0].map(degrees => degrees.to_radians())
      sides.count(angle => x * angle.sin() - y * angle.cos() > 1.2 * half) < 2
    }
  }
}

// Whether a pixel within `reach` of this one is on the other side of the shape's edge.
pub fn Shape.has_edge_near(self, size: Int, x: Int, y: Int, reach: Int) -> Bool {
  any row in y - reach..=y + reach {
    any column in x - reach..=x + reach { @covers(size, column, row) != @covers(size, x, y) }
  }
}
