// What age does to a color: its paint fades, and the paper under that yellows and darkens.

part aging_proofs

import ./color { Rgb, chroma, has_hue, white }

pub type Percent = Int where 0 <= it <= 100

// By how many percent the paper is darker in each level than its yellowing would make it.
pub data Darkening { red: Tenth = 0, green: Tenth = 0, blue: Tenth = 0 }

pub type Tenth = Int where 0 <= it <= 10

// How far the paint has faded toward white, how far the paper has yellowed toward old parchment,
// and how much darker than that the paper is.
pub data Aging { fade: Percent = 0, yellowing: Percent = 0, darkening: Darkening = Darkening {} }

// The paper shows through all of the paint, and if it's yellowed, takes more blue out than red.
pub fn Aging.apply(self, color: Rgb) -> Rgb {
  Rgb {
    red: @age_channel(color.red, @loss(10, @darkening.red)),
    green: @age_channel(color.green, @loss(18, @darkening.green)),
    blue: @age_channel(color.blue, @loss(36, @darkening.blue)),
  }
}

// How many ten-thousandths of a level the paper takes out: at most 36%, and a tenth of the rest.
type Loss = Int where 0 <= it <= 4240

fn Aging.loss(self, parchment_loss: Percent, darkening: Tenth) -> Loss {
  100 * darkening + parchment_loss * @yellowing * (100 - darkening) / 100
}

fn Aging.age_channel(self, level: u8, loss: Loss) -> u8 {
  faded = Int(level) + (255 - Int(level)) * @fade / 100
  u8(faded - faded * loss / 10000)
}

// Returns the chroma of a color of the picture, without the paper's yellowing and darkening.
pub fn Aging.chroma_of(self, color: Rgb) -> Int {
  paper = @apply(white)
  chroma(
    Int(color.red) * 255 / paper.red,
    Int(color.green) * 255 / paper.green,
    Int(color.blue) * 255 / paper.blue,
  )
}

pub fn Aging.is_gray(self, color: Rgb) -> Bool { @chroma_of(color) <= 20 }

// Fading and yellowing are estimated to this many percent.
pub const age_step = 5
