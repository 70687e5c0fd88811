//! Prints an ID map for some image layers, in the format of /proc/PID/uid_map.

use std::collections::BTreeSet;
use std::env;
use std::ffi::OsString;
use std::io::{self, Write};
use std::process::ExitCode;

use stet_extentmap::{
    fit_layers, fit_pinned_ids, fit_rootless, stet, HostRange, IdMap, MapKind, MapRequest, Pin,
};

const USAGE: &str = "\
usage: fit-map HOST_START:HOST_COUNT MAX_EXTENTS LAYER...
       fit-map users|groups USER_MAP GROUP_MAP MAX_EXTENTS LAYER...
       fit-map ids MAP MAX_EXTENTS [ID...]
Each map is HOST_START:HOST_COUNT, and then any number of these:
       ,pin=CONTAINER_START:HOST_START:COUNT
       ,extra=ID";

enum Job {
    Pooled {
        host: HostRange,
        layers: Vec<String>,
    },
    Rootless {
        printed: MapKind,
        users: MapRequest,
        groups: MapRequest,
        layers: Vec<String>,
    },
    Ids {
        map: MapRequest,
        ids: BTreeSet<u32>,
    },
}

/// Reads exactly `N` numbers, with colons between them.
fn parse_numbers<const N: usize>(text: &str) -> Option<[u32; N]> {
    let numbers = text.split(':').map(|number| number.parse().ok());
    numbers.collect::<Option<Vec<_>>>()?.try_into().ok()
}

fn parse_range(text: &str) -> Option<HostRange> {
    let [start, count] = parse_numbers(text)?;
    Some(HostRange { start, count })
}

fn parse_map(text: &str) -> Option<MapRequest> {
    let mut parts = text.split(',');
    let mut map = MapRequest {
        host: parse_range(parts.next()?)?,
        extra_ids: BTreeSet::new(),
        pins: Vec::new(),
    };
    for part in parts {
        if let Some(pin) = part.strip_prefix("pin=") {
            let [container_start, host_start, count] = parse_numbers(pin)?;
            map.pins.push(Pin {
                container_start,
                host_start,
                count,
            });
        } else {
            let id = part.strip_prefix("extra=")?.parse().ok()?;
            map.extra_ids.insert(id);
        }
    }
    Some(map)
}

/// Returns the job and the limit on extents.
fn parse(args: impl Iterator<Item = OsString>) -> Option<(Job, usize)> {
    let args = args.map(|arg| arg.into_string().ok());
    let (job, max_extents) = match &args.collect::<Option<Vec<_>>>()?[..] {
        [form, map, max_extents, ids @ ..] if form == "ids" => {
            let job = Job::Ids {
                map: parse_map(map)?,
                ids: ids
                    .iter()
                    .map(|id| id.parse().ok())
                    .collect::<Option<_>>()?,
            };
            (job, max_extents.parse())
        }
        [form, users, groups, max_extents, layers @ ..]
            if (form == "users" || form == "groups") && !layers.is_empty() =>
        {
            let job = Job::Rootless {
                printed: match form.as_str() {
                    "users" => MapKind::User,
                    _ => MapKind::Group,
                },
                users: parse_map(users)?,
                groups: parse_map(groups)?,
                layers: layers.to_vec(),
            };
            (job, max_extents.parse())
        }
        [range, max_extents, layers @ ..] if !layers.is_empty() => {
            let job = Job::Pooled {
                host: parse_range(range)?,
                layers: layers.to_vec(),
            };
            (job, max_extents.parse())
        }
        _ => return None,
    };
    Some((job, max_extents.ok()?))
}

fn print(map: &IdMap) -> io::Result<()> {
    let lines: String = map
        .extents
        .iter()
        .map(|e| format!("{} {} {}\n", e.container_start, e.host_start, e.count))
        .collect();
    // The kernel takes a map only in a single write.
    io::stdout().write_all(lines.as_bytes())?;
    writeln!(io::stderr(), "host IDs wasted: {}", map.wasted)
}

async fn run(job: Job, max_extents: usize) -> Result<(), stet::BoxError> {
    let map = match job {
        Job::Pooled { host, layers } => fit_layers(&layers, &host, max_extents).await?,
        Job::Rootless {
            printed,
            users,
            groups,
            layers,
        } => {
            let maps = fit_rootless(&layers, &users, &groups, max_extents).await?;
            match printed {
                MapKind::User => maps.users,
                MapKind::Group => maps.groups,
            }
        }
        Job::Ids { map, ids } => fit_pinned_ids(&ids, &map, max_extents)?,
    };
    Ok(print(&map)?)
}

fn main() -> ExitCode {
    let Some((job, max_extents)) = parse(env::args_os().skip(1)) else {
        eprintln!("{USAGE}");
        return ExitCode::from(2);
    };
    match stet::block_on(run(job, max_extents)) {
        Ok(()) => ExitCode::SUCCESS,
        Err(error) => {
            eprintln!("fit-map: {error}");
            ExitCode::FAILURE
        }
    }
}
