// Larger pictures for tests, and what a scanner does to them.

import random
import ./aging { Percent }
import ./color { Rgb }
import ./picture { Frame, Picture }

pub fn rgb_of(red: u8, green: u8, blue: u8) -> Rgb { Rgb { red, green, blue } }

pub fn painted(frame: Frame, color_at: fn(Int, Int) -> Rgb) -> Picture {
  colors = List.filled_by(frame.size(), at => color_at(at % frame.width, at / frame.width))
  Picture { frame, colors }
}

pub fn bytes_of(picture: Picture) -> List<u8> {
  picture.colors.flat_map(color => [color.red, color.green, color.blue])
}

// Blurs along the rows and then along the columns, with the edge pixels repeated.
pub fn blurred(picture: Picture) -> Picture { smeared(smeared(picture, 1, 0), 0, 1) }

fn smeared(picture: Picture, right: Int, down: Int) -> Picture {
  frame = picture.frame
  painted(frame, (x, y) => {
    at = y * frame.width + x
    before = picture.colors[frame.locate(x - right, y - down) else at]
    after = picture.colors[frame.locate(x + right, y + down) else at]
    color = picture.colors[at]
    Rgb {
      red: smeared_level(before.red, color.red, after.red),
      green: smeared_level(before.green, color.green, after.green),
      blue: smeared_level(before.blue, color.blue, after.blue),
    }
  })
}

fn smeared_level(before: Int, level: Int, after: Int) -> u8 { u8((before + 2 * level + after) / 4) }

// Adds up to `amount` to each channel of each pixel, or takes as much from it.
pub fn grainy(picture: Picture, amount: u8, seed: u32 = 1) -> Picture {
  var rng = random.new(seed)
  colors = picture.colors.map(color => {
    red = grainy_level(color.red, amount, edit rng)
    green = grainy_level(color.green, amount, edit rng)
    Rgb { red, green, blue: grainy_level(color.blue, amount, edit rng) }
  })

  Picture { frame: picture.frame, colors }
}

fn grainy_level(level: Int, amount: Int, edit rng: random.Rng) -> u8 {
  u8((level + rng.between(-amount, amount)).clamp(0, 255))
}

pub type Fade = Int where 0 <= it <= 40
pub type BlurPasses = Int where 0 <= it <= 2
pub type GrainAmount = u8 where it <= 12

// All that can have happened to a picture whose colors should still be read.
pub data Wear { fade: Fade, yellowing: Percent, blur_passes: BlurPasses, grain: GrainAmount }

// Returns the scan of a picture that was painted in fresh colors.
pub fn Wear.scan(self, frame: Frame, color_at: fn(Int, Int) -> Rgb) -> Picture {
  var picture = painted(frame, (x, y) => @aged(color_at(x, y)))
  for _ in 0..@blur_passes { picture = blurred(picture) }
  grainy(picture, @grain)
}

// Bare paper that has yellowed as far as it can.
pub const yellowed_paper = rgb_of(230, 209, 163)

// Paint is a filter that fading thins, and the paper is seen through it. This mustn't use the
// library's `Aging`, or a slip there would change both a scan and its reading.
pub fn Wear.aged(self, color: Rgb) -> Rgb {
  Rgb {
    red: @aged_level(color.red, yellowed_paper.red),
    green: @aged_level(color.green, yellowed_paper.green),
    blue: @aged_level(color.blue, yellowed_paper.blue),
  }
}

fn Wear.aged_level(self, fresh: u8, yellowed: u8) -> u8 {
  absorbed = (1.0 - F64(fresh) / 255.0) * F64(100 - @fade) / 100.0
  paper = F64(255 * (100 - @yellowing) + Int(yellowed) * @yellowing) / 100.0
  u8((paper * (1.0 - absorbed)).round().to_int_clamped(0, 255))
}
