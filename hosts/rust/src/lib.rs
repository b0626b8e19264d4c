//! The parts of a small catalog tool. It keeps the files, and the library does the hatching.

pub mod netpbm;
pub mod rulings;
pub mod sample;
pub mod table;

/// Returns each line's number, counted from 1, and its words. Blank lines and comments are skipped, as is
/// the byte order mark that some editors put first.
fn numbered_lines(text: &str) -> impl Iterator<Item = (usize, Vec<&str>)> {
    let lines = text.strip_prefix('\u{feff}').unwrap_or(text).lines();
    (1..)
        .zip(lines.map(|line| line.split_whitespace().collect::<Vec<_>>()))
        .filter(|(_, words)| words.first().is_some_and(|first| !first.starts_with('#')))
}
