//! The parts of a small catalog tool. It keeps the files, and the library does the hatching.

pub mod netpbm;
pub mod rulings;
pub mod sample;
pub mod table;
