//! The office's table of colors and patterns, in the format of tinctures.txt.

use crate::numbered_lines;
use stet_hatching::{Area, Bounds, Direction, Pattern, Point, Rgb, Tincture, Treatment};

#[derive(Default)]
pub struct Table {
    pub names: Vec<String>,
    pub tinctures: Vec<Tincture>,
}

impl Table {
    pub fn parse(text: &str) -> Result<Table, String> {
        let mut table = Table::default();
        for (number, words) in numbered_lines(text) {
            let (name, tincture) =
                parse_row(&words).ok_or(format!("line {number} isn't a name, a color and a pattern"))?;
            table.names.push(name);
            table.tinctures.push(tincture);
        }
        Ok(table)
    }

    /// Says where an area is, what became of it, and which pixel to rule on.
    pub fn describe(&self, area: &Area) -> String {
        let names = &self.names;
        let outcome = match area.treatment {
            Treatment::Hatched { tincture, spacing } => {
                format!("{} at a spacing of {spacing}", names[tincture])
            }
            Treatment::Plain { tincture } => names[tincture].clone(),
            Treatment::Linework => "a drawn line".to_string(),
            Treatment::TooSmall { tincture } => format!("too small to hatch as {}", names[tincture]),
            Treatment::Doubtful { nearest, rival } => {
                format!("doubtful, between {} and {}", names[nearest], names[rival])
            }
            Treatment::Unmatched { nearest } => format!("like no color, but nearest to {}", names[nearest]),
        };
        let Bounds { left, top, right, bottom } = area.bounds;
        let Point { x, y } = area.point;
        format!("({left}, {top}) to ({right}, {bottom}): {outcome}, at {x} {y}")
    }
}

fn parse_row(words: &[&str]) -> Option<(String, Tincture)> {
    let [name, color, pattern @ ..] = words else {
        return None;
    };
    let pattern = match *pattern {
        ["blank"] => Pattern::Blank,
        ["solid"] => Pattern::Solid,
        ["dots"] => Pattern::Dots,
        [only] => Pattern::Lines(parse_direction(only)?),
        [first, second] => Pattern::Crossed(parse_direction(first)?, parse_direction(second)?),
        _ => return None,
    };
    Some((name.to_string(), Tincture { color: parse_color(color)?, pattern }))
}

fn parse_color(hex: &str) -> Option<Rgb> {
    if hex.len() != 6 || !hex.bytes().all(|digit| digit.is_ascii_hexdigit()) {
        return None;
    }
    let [_, red, green, blue] = u32::from_str_radix(hex, 16).ok()?.to_be_bytes();
    Some(Rgb { red, green, blue })
}

fn parse_direction(word: &str) -> Option<Direction> {
    match word {
        "upright" => Some(Direction::Upright),
        "level" => Some(Direction::Level),
        "bend" => Some(Direction::Bend),
        "bend-sinister" => Some(Direction::BendSinister),
        _ => None,
    }
}
