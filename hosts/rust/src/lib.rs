//! The parts of a small catalog tool. It keeps the files, and the library does the hatching.

pub mod netpbm;
pub mod rulings;
pub mod sample;
pub mod table;

/// The lines of a text file, without the byte order mark that some editors put first.
fn lines_of(text: &str) -> std::str::Lines<'_> {
    text.strip_prefix('\u{feff}').unwrap_or(text).lines()
}
