//! The office's rulings on one scan, written one to a line.

use crate::table::Table;
use stet_hatching::{Point, Refusal, Ruling, Verdict};

const MALFORMED: &str = "isn't a pixel and then `is NAME [all]`, `ink [all]` or `joins` a second pixel";

#[derive(Default)]
pub struct Rulings {
    pub rulings: Vec<Ruling>,
    /// The number of each ruling's line, counted from 1.
    lines: Vec<usize>,
}

impl Rulings {
    pub fn parse(text: &str, table: &Table) -> Result<Rulings, String> {
        let mut parsed = Rulings::default();
        for (number, line) in (1..).zip(text.lines()) {
            let words: Vec<&str> = line.split_whitespace().collect();
            if words.is_empty() || words[0].starts_with('#') {
                continue;
            }
            let ruling = parse_ruling(&words, table).map_err(|fault| format!("line {number} {fault}"))?;
            parsed.rulings.push(ruling);
            parsed.lines.push(number);
        }
        Ok(parsed)
    }

    /// Says why the library refused these rulings, by their lines.
    pub fn explain(&self, refusal: Refusal) -> String {
        let line = |ruling: usize| format!("line {}", self.lines[ruling]);
        match refusal {
            Refusal::OutsideScan { ruling } => line(ruling) + " has a pixel that's outside the scan",
            Refusal::NotInTable { ruling } => line(ruling) + " has a row that isn't in the table",
            Refusal::NotAmongSpacings { ruling } => {
                line(ruling) + " names a spacing that isn't among the spacings"
            }
            Refusal::PatternHasNoSpacing { ruling } => {
                line(ruling) + " names a spacing, but that pattern has no spacing"
            }
            Refusal::SameArea { ruling } => line(ruling) + " joins two pixels of the same area",
            Refusal::NoSharedSide { ruling } => line(ruling) + " joins areas that share no side",
            Refusal::Circle { ruling } => line(ruling) + " is in a circle of joins",
            Refusal::Disagreement { first, second, point: Point { x, y } } => {
                format!("{} and {} disagree about the area at {x} {y}", line(first), line(second))
            }
        }
    }
}

fn parse_ruling(words: &[&str], table: &Table) -> Result<Ruling, String> {
    let [x, y, rest @ ..] = words else {
        return Err(MALFORMED.into());
    };
    let row_of = |name: &str| match table.names.iter().position(|known| known == name) {
        Some(row) => Ok(row as i64),
        None => Err(format!("names {name}, which isn't in the table")),
    };
    let point = parse_point(x, y)?;
    let verdict = match *rest {
        ["is", name] => Verdict::Tincture { row: row_of(name)?, spacing: None, all: false },
        ["is", name, "all"] => Verdict::Tincture { row: row_of(name)?, spacing: None, all: true },
        ["ink"] => Verdict::Ink { all: false },
        ["ink", "all"] => Verdict::Ink { all: true },
        ["joins", x, y] => Verdict::Joins(parse_point(x, y)?),
        _ => return Err(MALFORMED.into()),
    };
    Ok(Ruling { point, verdict })
}

fn parse_point(x: &str, y: &str) -> Result<Point, &'static str> {
    match (x.parse(), y.parse()) {
        (Ok(x), Ok(y)) => Ok(Point { x, y }),
        _ => Err(MALFORMED),
    }
}
