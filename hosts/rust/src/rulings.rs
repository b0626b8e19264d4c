//! The office's rulings on one scan, written one to a line.

use crate::{numbered_lines, table::Table};
use stet_hatching::{Point, Refusal, Ruling, Verdict};

const MALFORMED: &str =
    "isn't a pixel and then `is NAME [at SPACING] [all]`, `ink [all]` or `joins` a second pixel";

#[derive(Default)]
pub struct Rulings {
    pub rulings: Vec<Ruling>,
    /// The number of each ruling's line, counted from 1.
    lines: Vec<usize>,
}

impl Rulings {
    pub fn parse(text: &str, table: &Table) -> Result<Rulings, String> {
        let mut parsed = Rulings::default();
        for (number, words) in numbered_lines(text) {
            let ruling = parse_ruling(&words, table).map_err(|fault| format!("line {number} {fault}"))?;
            parsed.rulings.push(ruling);
            parsed.lines.push(number);
        }
        Ok(parsed)
    }

    /// Says why the library refused these rulings, by their lines.
    pub fn explain(&self, refusal: Refusal) -> String {
        let line = |ruling: usize| format!("line {}", self.lines[ruling]);
        match refusal {
            Refusal::OutsideScan { ruling } => line(ruling) + " has a pixel that's outside the scan",
            Refusal::NotInTable { ruling } => line(ruling) + " has a row that isn't in the table",
            Refusal::NotAmongSpacings { ruling } => {
                line(ruling) + " names a spacing that isn't among the spacings"
            }
            Refusal::PatternHasNoSpacing { ruling } => {
                line(ruling) + " names a spacing, but that pattern has no spacing"
            }
            Refusal::SameArea { ruling } => line(ruling) + " joins two pixels of the same area",
            Refusal::NoSharedSide { ruling } => line(ruling) + " joins areas that share no side",
            Refusal::Circle { ruling } => line(ruling) + " is in a circle of joins",
            Refusal::Disagreement { first, second, point: Point { x, y } } => {
                format!("{} and {} disagree about the area at {x} {y}", line(first), line(second))
            }
        }
    }
}

fn parse_ruling(words: &[&str], table: &Table) -> Result<Ruling, String> {
    let [x, y, rest @ ..] = words else {
        return Err(MALFORMED.into());
    };
    let tincture = |name: &str, spacing, all| match table.names.iter().position(|known| known == name) {
        Some(row) => Ok(Verdict::Tincture { row: row as i64, spacing, all }),
        None => Err(format!("names {name}, which isn't in the table")),
    };
    let point = parse_point(x, y)?;
    let verdict = match *rest {
        ["is", name] => tincture(name, None, false)?,
        ["is", name, "all"] => tincture(name, None, true)?,
        ["is", name, "at", spacing] => tincture(name, Some(parse_number(spacing)?), false)?,
        ["is", name, "at", spacing, "all"] => tincture(name, Some(parse_number(spacing)?), true)?,
        ["ink"] => Verdict::Ink { all: false },
        ["ink", "all"] => Verdict::Ink { all: true },
        ["joins", x, y] => Verdict::Joins(parse_point(x, y)?),
        _ => return Err(MALFORMED.into()),
    };
    Ok(Ruling { point, verdict })
}

fn parse_point(x: &str, y: &str) -> Result<Point, &'static str> {
    Ok(Point { x: parse_number(x)?, y: parse_number(y)? })
}

fn parse_number(word: &str) -> Result<i64, &'static str> {
    word.parse().map_err(|_| MALFORMED)
}
