// Counts how much of each color a picture has.

import ./color { Rgb }
import ./edges { is_blend }
import ./paint { Paint }
import ./picture { Picture }

// How many pixels have about this color.
pub data Shade { color: Rgb, count: Int }

pub fn Shade.paint(self) -> Paint {
  Rgb { red, green, blue } = @color
  Paint { red: @count * red, green: @count * green, blue: @count * blue, count: @count }
}

// Every pixel is looked at, since a sample could miss the only paint in a picture. Blur is left
// out, because a paint that's mixed with the paper looks just as if it had faded.
pub fn shades_of(picture: Picture) -> List<Shade> {
  var cells = List.filled(32 * 32 * 32, Paint {})
  for at, color in picture.colors {
    if is_blend(picture, at) { continue }

    cells[(Int(color.red) / 8 * 32 + color.green / 8) * 32 + color.blue / 8].add(color)
  }

  cells.filter(cell => cell.count > 0).map(cell => Shade { color: cell.mean(), count: cell.count })
}
