// How far the blur of an edge reaches, in pixels, given the caller's `fringe_width`.

// A fringe lies across its edge, so half of it is in the paint on each side.
fn blur_depth(fringe_width: u8) -> u8 { fringe_width / 2 }

// How deep an edge tints a picture that has been smoothed, which spreads the blur by one pixel.
pub fn tint_depth(fringe_width: u8) -> u8 { blur_depth(fringe_width) + 1 }

// How far from an edge the first pixel is that it hasn't tinted, on a smoothed picture.
pub fn untinted_depth(fringe_width: u8) -> u8 { tint_depth(fringe_width) + 1 }

// How much farther to look for a stroke's ground, from the pixel that's just beside the stroke.
// That one is a step out already. With no more steps, the second look would only repeat the first.
pub fn steps_past_blur(fringe_width: u8) -> u8 { max(blur_depth(fringe_width), 1) }
