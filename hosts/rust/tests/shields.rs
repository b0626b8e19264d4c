//! Hatches the sample shield in various states of wear, and compares the plate with the design.

use catalog::rulings::Rulings;
use catalog::sample::{paint_at, scan, Wear};
use catalog::table::Table;
use stet_hatching::{hatch, hatch_ruled, Options, Plate, Treatment, Verdict};

/// Five parts of the field, ten charges on them, and the paper.
const PAINTED_AREAS: usize = 16;

struct Hatched {
    plate: Plate,
    table: Table,
    scale: f32,
}

impl Hatched {
    fn new(scale: f32, wear: Wear) -> Hatched {
        let table = Table::parse(include_str!("../tinctures.txt")).unwrap();
        let scan = scan(scale, wear);
        let plate =
            hatch(scan.width.into(), scan.height.into(), &scan.rgb, &table.tinctures, &Options::default());
        Hatched { plate: plate.unwrap(), table, scale }
    }

    /// Returns the paint that a pixel's area was taken for. Only orange lies between or and gules.
    fn reading(&self, at: usize) -> &str {
        match self.plate.areas[self.plate.area_map[at] as usize].treatment {
            Treatment::Hatched { tincture, .. }
            | Treatment::Plain { tincture }
            | Treatment::TooSmall { tincture } => &self.table.names[tincture],
            Treatment::Doubtful { nearest: 1, rival: 2 } | Treatment::Doubtful { nearest: 2, rival: 1 } => {
                "orange"
            }
            _ => "something else",
        }
    }

    /// Checks each pixel that's at least `margin` pixels from every edge in the design.
    fn assert_read_as_painted(&self, margin: f32) {
        for at in 0..self.plate.pixels.len() {
            let (x, y) = ((at % self.plate.width) as f32 + 0.5, (at / self.plate.width) as f32 + 0.5);
            let paint = |right: f32, down: f32| paint_at((x + right) / self.scale, (y + down) / self.scale);
            if self.reading(at) != paint(0.0, 0.0) {
                let steps = [-1.0, -0.5, 0.0, 0.5, 1.0].map(|step| step * margin);
                let is_near_edge = steps
                    .iter()
                    .any(|&right| steps.iter().any(|&down| paint(right, down) != paint(0.0, 0.0)));
                assert!(
                    is_near_edge,
                    "({x}, {y}) is {}, but was read as {}",
                    paint(0.0, 0.0),
                    self.reading(at)
                );
            }
        }
    }
}

#[test]
fn a_fresh_shield_is_read_as_painted() {
    Hatched::new(1.0, Wear::default()).assert_read_as_painted(1.0);
}

#[test]
fn a_faded_and_yellowed_shield_is_read_as_painted() {
    for (fade, yellowing) in [(0.2, 0.0), (0.4, 0.0), (0.0, 1.0), (0.3, 0.5), (0.35, 1.0)] {
        let hatched = Hatched::new(1.0, Wear { fade, yellowing, ..Wear::default() });
        hatched.assert_read_as_painted(1.0);
        assert!((hatched.plate.aging.fade as f32 - 100.0 * fade).abs() <= 5.5, "{:?}", hatched.plate.aging);
    }
}

#[test]
fn blur_and_noise_add_no_areas_and_lose_none() {
    for (scale, wear) in [
        (1.0, Wear { blur_passes: 2, ..Wear::default() }),
        (1.0, Wear { fade: 0.4, yellowing: 0.5, blur_passes: 2, noise: 15.0, ..Wear::default() }),
        (0.5, Wear { fade: 0.3, yellowing: 0.5, blur_passes: 1, noise: 8.0, ..Wear::default() }),
        (2.0, Wear { fade: 0.3, yellowing: 1.0, blur_passes: 4, noise: 10.0, ..Wear::default() }),
    ] {
        let hatched = Hatched::new(scale, wear);
        hatched.assert_read_as_painted(2.0 + wear.blur_passes as f32 / 2.0);
        assert_eq!(hatched.plate.areas.len(), PAINTED_AREAS, "{wear:?}");
    }
}

#[test]
fn drawn_lines_add_nothing_to_the_list() {
    for (scale, wear) in [
        (1.0, Wear { pen_width: 1.0, ..Wear::default() }),
        (1.0, Wear { pen_width: 2.0, blur_passes: 1, ..Wear::default() }),
        (1.5, Wear { fade: 0.3, yellowing: 0.5, blur_passes: 1, noise: 8.0, pen_width: 1.5 }),
        (1.0, Wear { fade: 0.21, yellowing: 0.79, blur_passes: 1, noise: 1.0, pen_width: 1.0 }),
        (1.0, Wear { fade: 0.32, yellowing: 0.14, blur_passes: 1, noise: 4.0, pen_width: 1.5 }),
    ] {
        let hatched = Hatched::new(scale, wear);
        hatched.assert_read_as_painted(4.0);
        let areas = &hatched.plate.areas;
        assert_eq!(areas.iter().filter(|area| area.treatment != Treatment::Linework).count(), PAINTED_AREAS);

        // These are the smallest star, the orange roundel and the smallest gold one.
        let flagged: Vec<_> = hatched.plate.flagged.iter().map(|&index| &areas[index].treatment).collect();
        assert!(matches!(
            flagged[..],
            [
                Treatment::TooSmall { tincture: 1 },
                Treatment::Doubtful { .. },
                Treatment::TooSmall { tincture: 1 }
            ]
        ));
    }
}

#[test]
fn a_blurred_line_along_a_border_adds_no_area_at_any_age() {
    for pen_width in [1.0, 1.5, 2.0] {
        for fade in [0.0, 0.2, 0.4] {
            for yellowing in [0.0, 0.5, 1.0] {
                let wear = Wear { fade, yellowing, blur_passes: 1, noise: 4.0, pen_width };
                let areas = Hatched::new(1.0, wear).plate.areas;
                let painted = areas.iter().filter(|area| area.treatment != Treatment::Linework);

                // This leaves out the three stars. Where lines meet at a tip, the blot may be listed.
                let others = painted.filter(|area| area.bounds.bottom >= 130);
                assert_eq!(others.count(), PAINTED_AREAS - 3, "{wear:?}");
            }
        }
    }
}

#[test]
fn the_worn_shield_in_the_readme_is_ruled_on_and_printed_again() {
    let table = Table::parse(include_str!("../tinctures.txt")).unwrap();
    let scan = scan(1.5, Wear { fade: 0.3, yellowing: 0.5, blur_passes: 1, noise: 8.0, pen_width: 1.5 });
    let print =
        |rulings: &[_]| hatch_ruled(600, 720, &scan.rgb, &table.tinctures, &Options::default(), rulings);

    let text = "112 291 is or\n464 262 joins 470 262\n470 262 joins 480 262";
    let mut rulings = Rulings::parse(text, &table).unwrap().rulings;
    let plate = print(&rulings).unwrap();
    let list: Vec<_> = plate.flagged.iter().map(|&index| table.describe(&plate.areas[index])).collect();
    assert_eq!(list, ["(463, 111) to (481, 128): too small to hatch as or, at 471 120"]);
    assert_eq!(plate.areas.len(), 22);

    rulings[1].verdict = Verdict::Tincture { row: 7, spacing: None, all: false };
    assert_eq!(print(&rulings).unwrap_err().to_string(), "ruling 1 has a row that isn't in the table");
}
