//! Hatches one scanned shield, writes its plate, and lists the areas that somebody should look at.

use catalog::{netpbm, rulings::Rulings, table::Table};
use std::path::{Path, PathBuf};
use std::{env, fmt::Display, fs, io, io::Write, process::ExitCode};
use stet_hatching::{hatch_ruled, stet::Error, HatchRuledFailure, Options};

fn main() -> ExitCode {
    let arguments: Vec<PathBuf> = env::args_os().skip(1).map(PathBuf::from).collect();
    let ([scan, table, plate] | [scan, table, plate, _]) = arguments.as_slice() else {
        eprintln!("usage: catalog SCAN.ppm TABLE.txt PLATE.pbm [RULINGS.txt]");
        return ExitCode::from(2);
    };
    match run(scan, table, plate, arguments.get(3).map(PathBuf::as_path)) {
        Ok(()) => ExitCode::SUCCESS,
        Err(message) => {
            eprintln!("catalog: {message}");
            ExitCode::FAILURE
        }
    }
}

fn run(
    scan_path: &Path,
    table_path: &Path,
    plate_path: &Path,
    rulings_path: Option<&Path>,
) -> Result<(), String> {
    let scan = netpbm::read_ppm(&fs::read(scan_path).map_err(about(scan_path))?).map_err(about(scan_path))?;
    let table = Table::parse(&fs::read_to_string(table_path).map_err(about(table_path))?)
        .map_err(about(table_path))?;
    let rulings = match rulings_path {
        // Bytes that aren't UTF-8 spoil only their own line, so that it can be named.
        Some(path) => Rulings::parse(&String::from_utf8_lossy(&fs::read(path).map_err(about(path))?), &table)
            .map_err(about(path))?,
        None => Rulings::default(),
    };

    let (width, height) = (scan.width.into(), scan.height.into());
    let plate =
        hatch_ruled(width, height, &scan.rgb, &table.tinctures, &Options::default(), &rulings.rulings)
            .map_err(|error| match (error, rulings_path) {
                (Error::Failed(HatchRuledFailure::Refusal(refusal)), Some(path)) => {
                    about(path)(rulings.explain(refusal))
                }
                (error, _) => error.to_string(),
            })?;

    fs::write(plate_path, netpbm::write_pbm(&plate)).map_err(about(plate_path))?;
    let mut list = format!("{} of {} areas flagged\n", plate.flagged.len(), plate.areas.len());
    list.extend(plate.flagged.iter().map(|&index| table.describe(&plate.areas[index]) + "\n"));
    io::stdout().write_all(list.as_bytes()).map_err(|error| format!("standard output: {error}"))
}

fn about<E: Display>(path: &Path) -> impl Fn(E) -> String + '_ {
    move |error| format!("{}: {error}", path.display())
}
