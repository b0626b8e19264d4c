// Larger pictures for tests, and what a scanner does to them.

import random
import ./aging { Aging, Percent }
import ./color { Rgb }
import ./picture { Frame, Picture }

pub fn rgb_of(red: u8, green: u8, blue: u8) -> Rgb { Rgb { red, green, blue } }

pub fn painted(frame: Frame, color_at: fn(Int, Int) -> Rgb) -> Picture {
  colors = List.filled_by(frame.size(), at => color_at(at % frame.width, at / frame.width))
  Picture { frame, colors }
}

// Blurs along the rows and then along the columns, with the edge pixels repeated.
pub fn blurred(picture: Picture) -> Picture { smeared(smeared(picture, 1, 0), 0, 1) }

fn smeared(picture: Picture, right: Int, down: Int) -> Picture {
  frame = picture.frame
  painted(frame, (x, y) => {
    at = y * frame.width + x
    before = picture.colors[frame.locate(x - right, y - down) else at]
    after = picture.colors[frame.locate(x + right, y + down) else at]
    color = picture.colors[at]
    Rgb {
      red: smeared_level(before.red, color.red, after.red),
      green: smeared_level(before.green, color.green, after.green),
      blue: smeared_level(before.blue, color.blue, after.blue),
    }
  })
}

fn smeared_level(before: Int, level: Int, after: Int) -> u8 { u8((before + 2 * level + after) / 4) }

// Adds up to `amount` to each channel of each pixel, or takes as much from it.
pub fn grainy(picture: Picture, amount: u8) -> Picture {
  var rng = random.new(1)
  colors = picture.colors.map(color => {
    red = grainy_level(color.red, amount, edit rng)
    green = grainy_level(color.green, amount, edit rng)
    Rgb { red, green, blue: grainy_level(color.blue, amount, edit rng) }
  })

  Picture { frame: picture.frame, colors }
}

fn grainy_level(level: Int, amount: Int, edit rng: random.Rng) -> u8 {
  u8((level + rng.between(-amount, amount)).clamp(0, 255))
}

pub type Fade = Int where 0 <= it <= 40
pub type BlurPasses = Int where 0 <= it <= 2
pub type GrainAmount = u8 where it <= 12

// All that can have happened to a picture whose colors should still be read.
pub data Wear { fade: Fade, yellowing: Percent, blur_passes: BlurPasses, grain: GrainAmount }

// Returns the scan of a picture that was painted in fresh colors.
pub fn Wear.scan(self, frame: Frame, color_at: fn(Int, Int) -> Rgb) -> Picture {
  aging = Aging { fade: @fade, yellowing: @yellowing }
  var picture = painted(frame, (x, y) => aging.apply(color_at(x, y)))
  for _ in 0..@blur_passes { picture = blurred(picture) }
  grainy(picture, @grain)
}
