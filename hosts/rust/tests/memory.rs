//! Repeats scans, as a tool that runs for days does, and watches the size of the process.

mod common;

use common::Layer;
use std::collections::BTreeSet;
use std::fs;
use std::future::Future;
use std::sync::{Mutex, MutexGuard};

use stet_extentmap::stet::{block_on, Error, ErrorKind, Limits};
use stet_extentmap::{fit_layers, fit_rootless, HostRange, IdMap, MapRequest};

const HOST: HostRange = HostRange {
    start: 100_000,
    count: 65_536,
};

const NO_LIMIT: u64 = u64::MAX;

/// Each test measures the whole process, so they take turns.
fn take_turn() -> MutexGuard<'static, ()> {
    static TURN: Mutex<()> = Mutex::new(());
    TURN.lock().unwrap_or_else(|failed| failed.into_inner())
}

/// Reads one of the process's sizes, in bytes.
fn size(name: &str) -> usize {
    let status = fs::read_to_string("/proc/self/status").unwrap();
    let line = status.lines().find(|line| line.starts_with(name)).unwrap();
    let kilobytes: usize = line.split_whitespace().nth(1).unwrap().parse().unwrap();
    kilobytes << 10
}

#[derive(Clone, Copy, Debug)]
enum Call {
    Pooled,
    Rootless,
}

#[derive(Debug, PartialEq)]
enum Ending {
    Maps(Vec<IdMap>),
    Failed,
    TooLarge,
}

fn ending<F>(result: Result<Vec<IdMap>, Error<F>>) -> Ending {
    match result {
        Ok(maps) => Ending::Maps(maps),
        Err(Error::Failed(_)) => Ending::Failed,
        Err(Error::Call(error)) => {
            assert_eq!(error.kind, ErrorKind::TooLarge);
            Ending::TooLarge
        }
    }
}

fn scan(call: Call, layers: &[String], memory: u64) -> impl Future<Output = Ending> + '_ {
    Limits::new().memory(memory).over(async move {
        let request = MapRequest {
            host: HOST,
            extra_ids: BTreeSet::new(),
            pins: Vec::new(),
        };
        match call {
            Call::Pooled => ending(fit_layers(layers, &HOST, 340).await.map(|map| vec![map])),
            Call::Rootless => {
                let maps = fit_rootless(layers, &request, &request, 340).await;
                ending(maps.map(|maps| vec![maps.users, maps.groups]))
            }
        }
    })
}

fn maps_only_root(ending: &Ending) -> bool {
    matches!(ending, Ending::Maps(maps) if maps.iter().all(|map| {
        let entries = map.extents.iter();
        entries.map(|e| (e.container_start, e.host_start, e.count)).eq([(0, 100_000, 1)])
    }))
}

/// Checks that the process stays about the size that it was after the tenth call.
fn repeat_scans(layer: &Layer, memory: u64, calls: usize) {
    let layers = [layer.path()];
    for call in [Call::Pooled, Call::Rootless] {
        let mut sizes = Vec::new();
        for _ in 0..calls {
            let ending = block_on(scan(call, &layers, memory));
            assert!(ending == Ending::TooLarge || maps_only_root(&ending));
            sizes.push(size("VmRSS"));
        }

        let (tenth, last) = (sizes[9], sizes[calls - 1]);
        assert!(last <= tenth + 20_000_000, "{call:?}: {tenth}, then {last}");
        assert!(maps_only_root(&block_on(scan(call, &layers, NO_LIMIT))));
    }
}

#[test]
#[ignore = "needs root"]
fn stopped_scans_of_one_huge_folder_give_their_memory_back() {
    let _turn = take_turn();
    let layer = Layer::new("huge");
    for name in 0..200_000 {
        layer.add(name.to_string());
    }
    repeat_scans(&layer, 4 << 20, 100);
}

#[test]
#[ignore = "needs root"]
fn stopped_scans_of_ten_large_folders_give_their_memory_back() {
    let _turn = take_turn();
    let layer = Layer::new("ten");
    for name in 0..200_000 {
        layer.add(format!("{}/{name}", name % 10));
    }
    repeat_scans(&layer, 256 << 10, 200);
}
