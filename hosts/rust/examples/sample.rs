//! Writes a faded, blurred and noisy scan of a shield to standard output, as a PPM file.

use catalog::sample::{scan, Wear};
use std::io::{self, Write};

fn main() -> io::Result<()> {
    let wear = Wear { fade: 0.3, yellowing: 0.5, blur_passes: 1, noise: 8.0, pen_width: 1.5 };
    let scan = scan(1.5, wear);
    let mut out = io::stdout().lock();
    write!(out, "P6\n{} {}\n255\n", scan.width, scan.height)?;
    out.write_all(&scan.rgb)?;
    out.flush()
}
