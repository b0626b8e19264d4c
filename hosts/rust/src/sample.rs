//! Paints a made-up shield and wears it like an old scan, for the demo and the tests.

use crate::netpbm::Scan;
use std::f32::consts::TAU;

type Color = [f32; 3];

/// The design is drawn on a sheet of this size, and then scaled.
pub const SHEET: (f32, f32) = (400.0, 480.0);

/// What has happened to the picture. The default is a perfect one.
#[derive(Clone, Copy, Debug, Default)]
pub struct Wear {
    /// How far the paint has gone toward white, from 0 to 1.
    pub fade: f32,
    /// How far the paper has gone toward brown, from 0 to 1.
    pub yellowing: f32,
    /// Each pass spreads a pixel over its neighbors.
    pub blur_passes: u32,
    /// The most that the scanner adds to a channel or takes from it.
    pub noise: f32,
    /// The width of the black lines that the painter drew around each area, on the sheet.
    pub pen_width: f32,
}

/// Returns the name of the paint at a point of the sheet.
pub fn paint_at(x: f32, y: f32) -> &'static str {
    let from = |center_x: f32, center_y: f32| (x - center_x).hypot(y - center_y);
    let in_star = |center_x: f32, center_y: f32, radius: f32| {
        let height =
            |side: f32| (x - center_x) * (side * TAU / 5.0).sin() - (y - center_y) * (side * TAU / 5.0).cos();
        from(center_x, center_y) < radius
            && (0..5).filter(|&side| height(side as f32) > 0.33 * radius).count() < 2
    };
    let from_middle = (x - 200.0).abs();
    let below_chevron = y - 190.0 - 0.8 * from_middle;

    if y < 20.0 || from_middle > 180.0 || (y > 200.0 && (from_middle + 100.0).hypot(y - 200.0) > 280.0) {
        "argent"
    } else if in_star(85.0, 82.0, 48.0) || in_star(200.0, 80.0, 30.0) || in_star(315.0, 80.0, 10.0) {
        "or"
    } else if y < 135.0 {
        "azure"
    } else if from(75.0, 195.0) < 28.0 {
        "orange"
    } else if from(310.0, 175.0) < 4.5 || from(340.0, 200.0) < 12.0 {
        "or"
    } else if below_chevron < 0.0 {
        if x < 200.0 {
            "gules"
        } else {
            "vert"
        }
    } else if from(200.0, 232.0) < 22.0 || from(130.0, 282.0) < 14.0 || from(270.0, 282.0) < 14.0 {
        "sable"
    } else if below_chevron < 75.0 {
        "or"
    } else if from(200.0, 365.0) < 30.0 {
        "argent"
    } else {
        "purpure"
    }
}

/// The painter's colors are a little off those in tinctures.txt, and orange isn't there at all.
fn color_of(paint: &str) -> Color {
    match paint {
        "argent" => [252.0, 252.0, 250.0],
        "or" => [236.0, 196.0, 48.0],
        "gules" => [204.0, 38.0, 36.0],
        "azure" => [36.0, 76.0, 166.0],
        "vert" => [38.0, 126.0, 66.0],
        "purpure" => [126.0, 46.0, 134.0],
        "sable" => [26.0, 24.0, 24.0],
        "orange" => [220.0, 115.0, 40.0],
        _ => unreachable!("the design has no paint called {paint}"),
    }
}

fn color_at(x: f32, y: f32, pen_width: f32) -> Color {
    let paint = paint_at(x, y);
    let is_under_pen = pen_width > 0.0
        && (0..8).any(|turn| {
            let (sin, cos) = (turn as f32 * TAU / 8.0).sin_cos();
            paint_at(x + cos * pen_width / 2.0, y + sin * pen_width / 2.0) != paint
        });
    color_of(if is_under_pen { "sable" } else { paint })
}

/// Returns the scan, with `scale` pixels to each unit of the sheet.
pub fn scan(scale: f32, wear: Wear) -> Scan {
    let (width, height) = ((SHEET.0 * scale) as usize, (SHEET.1 * scale) as usize);
    let mut colors: Vec<Color> = (0..width * height)
        .map(|at| {
            let (x, y) = ((at % width) as f32, (at / width) as f32);
            mean(
                [(0.25, 0.25), (0.75, 0.25), (0.25, 0.75), (0.75, 0.75)]
                    .map(|(right, down)| color_at((x + right) / scale, (y + down) / scale, wear.pen_width)),
            )
        })
        .collect();

    for step in [1, width].repeat(wear.blur_passes as usize) {
        // The sheet's margin is all one color, so it doesn't matter that rows run into each other.
        let color = |at: usize| colors[at.min(colors.len() - 1)];
        colors = (0..colors.len())
            .map(|at| mean([at.saturating_sub(step), at, at, at + step].map(color)))
            .collect();
    }

    let mut seed = 1u64;
    let mut rgb = Vec::new();
    for color in colors {
        for (level, browning) in color.into_iter().zip([0.1, 0.18, 0.36]) {
            seed = seed.wrapping_mul(6364136223846793005).wrapping_add(1442695040888963407);
            let noise = ((seed >> 40) as f32 / (1 << 23) as f32 - 1.0) * wear.noise;
            let faded = level + (255.0 - level) * wear.fade;
            rgb.push((faded * (1.0 - browning * wear.yellowing) + noise).round() as u8);
        }
    }
    Scan { width: width.try_into().expect("too wide"), height: height.try_into().expect("too high"), rgb }
}

fn mean(colors: [Color; 4]) -> Color {
    [0, 1, 2].map(|channel| colors.iter().map(|color| color[channel]).sum::<f32>() / 4.0)
}
