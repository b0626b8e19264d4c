// Larger pictures for tests, and what a scanner does to them.

import ./color { Rgb }
import ./picture { Frame, Picture }

pub fn rgb_of(red: u8, green: u8, blue: u8) -> Rgb { Rgb { red, green, blue } }

pub fn painted(frame: Frame, color_at: fn(Int, Int) -> Rgb) -> Picture {
  colors = List.filled_by(frame.size(), at => color_at(at % frame.width, at / frame.width))
  Picture { frame, colors }
}

// Blurs along the rows and then along the columns, with the edge pixels repeated.
pub fn blurred(picture: Picture) -> Picture { smeared(smeared(picture, 1, 0), 0, 1) }

fn smeared(picture: Picture, right: Int, down: Int) -> Picture {
  frame = picture.frame
  painted(frame, (x, y) => {
    at = y * frame.width + x
    before = picture.colors[frame.locate(x - right, y - down) else at]
    after = picture.colors[frame.locate(x + right, y + down) else at]
    color = picture.colors[at]
    Rgb {
      red: smeared_level(before.red, color.red, after.red),
      green: smeared_level(before.green, color.green, after.green),
      blue: smeared_level(before.blue, color.blue, after.blue),
    }
  })
}

fn smeared_level(before: Int, level: Int, after: Int) -> u8 { u8((before + 2 * level + after) / 4) }
