//! Reads scans as binary PPM, and writes plates as PBM, which has one bit for each pixel.

use stet_hatching::Plate;

pub struct Scan {
    pub width: u16,
    pub height: u16,
    pub rgb: Vec<u8>,
}

pub fn read_ppm(file: &[u8]) -> Result<Scan, &'static str> {
    let mut rest = file.strip_prefix(b"P6").ok_or("it isn't a binary PPM file")?;
    let width = header_number(&mut rest)?;
    let height = header_number(&mut rest)?;
    if header_number(&mut rest)? != 255 {
        return Err("its samples don't go from 0 to 255");
    }
    match rest {
        [space, rgb @ ..] if space.is_ascii_whitespace() => Ok(Scan { width, height, rgb: rgb.to_vec() }),
        _ => Err("it has no pixels after its header"),
    }
}

fn header_number(rest: &mut &[u8]) -> Result<u16, &'static str> {
    *rest = rest.trim_ascii_start();
    while rest.starts_with(b"#") {
        let comment = rest.iter().take_while(|byte| !b"\r\n".contains(byte)).count();
        *rest = rest[comment..].trim_ascii_start();
    }
    let (digits, after) = rest.split_at(rest.iter().take_while(|byte| byte.is_ascii_digit()).count());
    *rest = after;
    String::from_utf8_lossy(digits).parse().map_err(|_| "its header needs three numbers up to 65535")
}

pub fn write_pbm(plate: &Plate) -> Vec<u8> {
    let mut file = format!("P4\n{} {}\n", plate.width, plate.height).into_bytes();
    for eight in plate.pixels.chunks(plate.width).flat_map(|row| row.chunks(8)) {
        file.push(eight.iter().enumerate().map(|(i, &pixel)| u8::from(pixel == 0) << (7 - i)).sum());
    }
    file
}
