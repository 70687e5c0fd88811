//! Prints an ID map for some image layers, in the format of /proc/PID/uid_map.

use std::env;
use std::ffi::OsString;
use std::io::{self, Write};
use std::process::ExitCode;

use stet_extentmap::{fit_layers, stet, HostRange, IdMap};

const USAGE: &str = "usage: fit-map HOST_START:HOST_COUNT MAX_EXTENTS LAYER...";

struct Request {
    host: HostRange,
    max_extents: usize,
    layers: Vec<String>,
}

fn parse(args: impl Iterator<Item = OsString>) -> Option<Request> {
    let mut args = args.map(|arg| arg.into_string().ok());
    let range = args.next()??;
    let (start, count) = range.split_once(':')?;
    let request = Request {
        host: HostRange {
            start: start.parse().ok()?,
            count: count.parse().ok()?,
        },
        max_extents: args.next()??.parse().ok()?,
        layers: args.collect::<Option<_>>()?,
    };
    (!request.layers.is_empty()).then_some(request)
}

fn print(map: &IdMap) -> io::Result<()> {
    let lines: String = map
        .extents
        .iter()
        .map(|e| format!("{} {} {}\n", e.container_start, e.host_start, e.count))
        .collect();
    // The kernel takes a map only in a single write.
    io::stdout().write_all(lines.as_bytes())?;
    writeln!(io::stderr(), "host IDs wasted: {}", map.wasted)
}

async fn run(request: Request) -> Result<(), stet::BoxError> {
    let map = fit_layers(&request.layers, &request.host, request.max_extents).await?;
    Ok(print(&map)?)
}

fn main() -> ExitCode {
    let Some(request) = parse(env::args_os().skip(1)) else {
        eprintln!("{USAGE}");
        return ExitCode::from(2);
    };
    match stet::block_on(run(request)) {
        Ok(()) => ExitCode::SUCCESS,
        Err(error) => {
            eprintln!("fit-map: {error}");
            ExitCode::FAILURE
        }
    }
}
