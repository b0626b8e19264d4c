// Proves that aging neither gives a gray a hue, nor turns a hue gray.

part of aging

pub proof fn gray_stays_gray(level: u8, aging: Aging) {
  claim aging.is_gray(aging.apply(Rgb { red: level, green: level, blue: level }))

  // The three channels fade alike, and end up within rounding of each other.
  only_fading_is_left(level, aging, aging.loss(10, aging.darkening.red))
  only_fading_is_left(level, aging, aging.loss(18, aging.darkening.green))
  only_fading_is_left(level, aging, aging.loss(36, aging.darkening.blue))
}

pub proof fn a_hue_outlasts_fading(color: Rgb, aging: Aging) {
  claim if has_hue(color) and aging.fade <= 40 { not aging.is_gray(aging.apply(color)) }

  // Fading leaves at least 24 of the 40 between the channels, and rounding takes at most 3 more.
  only_fading_is_left(color.red, aging, aging.loss(10, aging.darkening.red))
  only_fading_is_left(color.green, aging, aging.loss(18, aging.darkening.green))
  only_fading_is_left(color.blue, aging, aging.loss(36, aging.darkening.blue))
  prove if has_hue(color) and aging.fade <= 40 {
    chroma(
      after_fading(color.red, aging),
      after_fading(color.green, aging),
      after_fading(color.blue, aging),
    ) >= 24
  }
}

spec fn after_fading(level: Int, aging: Aging) -> Int { level + (255 - level) * aging.fade / 100 }

// Taking the yellowing and darkening out of a level undoes them, apart from rounding.
proof fn only_fading_is_left(level: u8, aging: Aging, loss: Loss) {
  claim after_fading(level, aging) - 2
    <= Int(aging.age_channel(level, loss)) * 255 / aging.age_channel(255, loss)
    <= after_fading(level, aging) + 1

  rounding(after_fading(level, aging), loss)
}

proof fn rounding(level: Int, loss: Int) {
  require 0 <= level <= 255 and 0 <= loss <= 4240
  claim level - 2 <= (level - level * loss / 10000) * 255 / (255 - 255 * loss / 10000) <= level + 1
}
