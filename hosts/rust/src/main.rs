//! Hatches one scanned shield, writes its plate, and lists the areas that somebody should look at.

use catalog::{netpbm, rulings::Rulings, table::Table};
use std::path::{Path, PathBuf};
use std::{env, fmt::Display, fs, io, io::Read, io::Write, process::ExitCode};
use stet_hatching::{hatch_ruled, stet::Error, HatchRuledFailure, Options};

fn main() -> ExitCode {
    let arguments: Vec<PathBuf> = env::args_os().skip(1).map(PathBuf::from).collect();
    let ([scan, table, plate] | [scan, table, plate, _]) = arguments.as_slice() else {
        eprintln!("usage: catalog SCAN.ppm TABLE.txt PLATE.pbm [RULINGS.txt]");
        return ExitCode::from(2);
    };
    match run(scan, table, plate, arguments.get(3).map(PathBuf::as_path)) {
        Ok(()) => ExitCode::SUCCESS,
        Err(message) => {
            eprintln!("catalog: {message}");
            ExitCode::FAILURE
        }
    }
}

fn run(
    scan_path: &Path,
    table_path: &Path,
    plate_path: &Path,
    rulings_path: Option<&Path>,
) -> Result<(), String> {
    check_replaceable(plate_path, table_path).map_err(about(plate_path))?;

    let scan = netpbm::read_ppm(&fs::read(scan_path).map_err(about(scan_path))?).map_err(about(scan_path))?;
    let table = Table::parse(&fs::read_to_string(table_path).map_err(about(table_path))?)
        .map_err(about(table_path))?;
    let rulings = match rulings_path {
        // Bytes that aren't UTF-8 spoil only their own line, so that it can be named.
        Some(path) => Rulings::parse(&String::from_utf8_lossy(&fs::read(path).map_err(about(path))?), &table)
            .map_err(about(path))?,
        None => Rulings::default(),
    };

    let (width, height) = (scan.width.into(), scan.height.into());
    let plate =
        hatch_ruled(width, height, &scan.rgb, &table.tinctures, &Options::default(), &rulings.rulings)
            .map_err(|error| match (error, rulings_path) {
                (Error::Failed(HatchRuledFailure::Refusal(refusal)), Some(path)) => {
                    about(path)(rulings.explain(refusal))
                }
                (error, _) => error.to_string(),
            })?;

    fs::write(plate_path, netpbm::write_pbm(&plate)).map_err(about(plate_path))?;
    let mut list = format!("{} of {} areas flagged\n", plate.flagged.len(), plate.areas.len());
    list.extend(plate.flagged.iter().map(|&index| table.describe(&plate.areas[index]) + "\n"));
    io::stdout().write_all(list.as_bytes()).map_err(|error| format!("standard output: {error}"))
}

/// Fails if writing a plate here would destroy anything but an earlier plate.
fn check_replaceable(path: &Path, table_path: &Path) -> io::Result<()> {
    // A pipe or a device has nothing to lose, and reading one could wait forever.
    if !path.is_file() {
        return Ok(());
    }
    let mut start = Vec::new();
    fs::File::open(path)?.take(2).read_to_end(&mut start)?;

    // Of the inputs, only a table can begin as a plate does, with a name such as P485.
    let is_table = fs::canonicalize(table_path).is_ok_and(|table| fs::canonicalize(path).ok() == Some(table));
    if start.is_empty() || (start == b"P4" && !is_table) {
        Ok(())
    } else {
        Err(io::Error::other("it isn't a plate, so it won't be overwritten"))
    }
}

fn about<E: Display>(path: &Path) -> impl Fn(E) -> String + '_ {
    move |error| format!("{}: {error}", path.display())
}
