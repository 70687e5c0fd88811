//! Repeats scans, as a tool that runs for days does, and watches the size of the process.

mod common;

use common::{request, Layer};
use std::fs;
use std::future::Future;
use std::pin::pin;
use std::sync::{Mutex, MutexGuard};
use std::task::{Context, Waker};

use stet_extentmap::stet::{block_on, Error, ErrorKind, Limits};
use stet_extentmap::{fit_layers, fit_rootless, IdMap};

const NO_LIMIT: u64 = u64::MAX;

/// Each test measures the whole process, so they take turns.
fn take_turn() -> MutexGuard<'static, ()> {
    static TURN: Mutex<()> = Mutex::new(());
    TURN.lock().unwrap_or_else(|failed| failed.into_inner())
}

/// Reads one of the process's sizes, in bytes.
fn size(name: &str) -> usize {
    let status = fs::read_to_string("/proc/self/status").unwrap();
    let line = status.lines().find(|line| line.starts_with(name)).unwrap();
    let kilobytes: usize = line.split_whitespace().nth(1).unwrap().parse().unwrap();
    kilobytes << 10
}

#[derive(Clone, Copy, Debug)]
enum Call {
    Pooled,
    Rootless,
}

#[derive(Debug, PartialEq)]
enum Ending {
    Maps(Vec<IdMap>),
    Failed,
    TooLarge,
}

fn ending<F>(result: Result<Vec<IdMap>, Error<F>>) -> Ending {
    match result {
        Ok(maps) => Ending::Maps(maps),
        Err(Error::Failed(_)) => Ending::Failed,
        Err(Error::Call(error)) => {
            assert_eq!(error.kind, ErrorKind::TooLarge);
            Ending::TooLarge
        }
    }
}

fn scan(call: Call, layers: &[String], memory: u64) -> impl Future<Output = Ending> + '_ {
    Limits::new().memory(memory).over(async move {
        let request = request(100_000, 65_536);
        match call {
            Call::Pooled => {
                let map = fit_layers(layers, &request.host, 340).await;
                ending(map.map(|map| vec![map]))
            }
            Call::Rootless => {
                let maps = fit_rootless(layers, &request, &request, 340).await;
                ending(maps.map(|maps| vec![maps.users, maps.groups]))
            }
        }
    })
}

fn has_entries(ending: &Ending, expected: &[(u32, u32, u32)]) -> bool {
    matches!(ending, Ending::Maps(maps) if maps.iter().all(|map| {
        let entries = map.extents.iter().map(|e| (e.container_start, e.host_start, e.count));
        entries.eq(expected.iter().copied())
    }))
}

fn maps_only_root(ending: &Ending) -> bool {
    has_entries(ending, &[(0, 100_000, 1)])
}

#[test]
#[ignore = "needs root"]
fn a_small_layer_is_too_large_for_64_kib_and_fits_in_128() {
    let _turn = take_turn();
    let layer = Layer::with_owners("small", &[(0, 10), (0, 11), (0, 12)]);

    let layers = [layer.path()];
    let within = |memory| block_on(scan(Call::Pooled, &layers, memory));
    assert_eq!(within(64 << 10), Ending::TooLarge);
    assert!(has_entries(
        &within(128 << 10),
        &[(0, 100_000, 1), (10, 100_001, 3)]
    ));
}

/// Checks that the process stays about the size that it was after the tenth call.
fn repeat_scans(layer: &Layer, memory: u64, calls: usize) {
    let layers = [layer.path()];
    for call in [Call::Pooled, Call::Rootless] {
        let mut sizes = Vec::new();
        for _ in 0..calls {
            let ending = block_on(scan(call, &layers, memory));
            assert!(ending == Ending::TooLarge || maps_only_root(&ending));
            sizes.push(size("VmRSS"));
        }

        let (tenth, last) = (sizes[9], sizes[calls - 1]);
        assert!(last <= tenth + 20_000_000, "{call:?}: {tenth}, then {last}");
        assert!(maps_only_root(&block_on(scan(call, &layers, NO_LIMIT))));
    }
}

#[test]
#[ignore = "needs root"]
fn stopped_scans_of_one_huge_folder_give_their_memory_back() {
    let _turn = take_turn();
    let layer = Layer::new("huge");
    for name in 0..200_000 {
        layer.add(name.to_string());
    }
    repeat_scans(&layer, 4 << 20, 100);
}

#[test]
#[ignore = "needs root"]
fn stopped_scans_of_ten_large_folders_give_their_memory_back() {
    let _turn = take_turn();
    let layer = Layer::new("ten");
    for name in 0..200_000 {
        layer.add(format!("{}/{name}", name % 10));
    }
    repeat_scans(&layer, 256 << 10, 200);
}

/// The bytes that malloc has handed out, the bytes that are mapped, and the open files. Unlike the
/// resident size, these show a leak of a few bytes.
fn holdings() -> [usize; 3] {
    #[repr(C)]
    struct MallocInfo {
        _before: [usize; 7],
        in_use: usize,
        _after: [usize; 2],
    }
    extern "C" {
        fn mallinfo2() -> MallocInfo;
    }

    let files = fs::read_dir("/proc/self/fd").unwrap().count();
    [unsafe { mallinfo2() }.in_use, size("VmSize"), files]
}

/// Caches fill during the first rounds, but a leak shows in every one.
fn assert_stops_growing(what: &str, round: impl Fn()) {
    let mut seen = vec![holdings()];
    for done in 0..8 {
        round();
        let now = holdings();
        if now.iter().zip(seen[done]).all(|(&now, then)| now <= then) {
            return;
        }
        seen.push(now);
    }
    panic!("{what} keeps growing: {seen:?}");
}

/// A scan's memory goes to its names, its depth and its IDs, so each layer stresses one of them.
fn layers_of_each_shape() -> [Layer; 5] {
    let layers = ["short-names", "long-names", "mixed", "deep", "owners"].map(Layer::new);
    let [short_names, long_names, mixed, deep, owners] = &layers;
    for n in 0..10_000 {
        short_names.add(n.to_string());
    }
    for n in 0..1500 {
        long_names.add(format!("inner/{n:0255}"));
        mixed.add(format!(
            "{}{n:0width$}",
            "a/".repeat(n % 4),
            width = n % 251
        ));
    }
    for n in 0..3000 {
        owners.add_owned(format!("{}/{n}", n % 30), 2 * n, 3 * n);
    }
    deep.add("inner/file");
    deep.bury("inner", 150, &"a".repeat(250));
    layers
}

#[test]
#[ignore = "needs root, and the setting for malloc in test/hosts.sh"]
fn however_a_scan_ends_repeating_it_doesnt_grow_the_process() {
    let _turn = take_turn();
    for layer in layers_of_each_shape() {
        let good = [layer.path()];
        let broken = [layer.path(), "no-such-layer".into()];
        for (call, layers) in [(Call::Pooled, &good[..]), (Call::Rootless, &broken[..])] {
            let what = format!("{call:?} on {layers:?}");
            let unlimited = block_on(scan(call, layers, NO_LIMIT));

            // The limit creeps up, so that the scan is stopped at one place after another, until
            // it ends with a map or a failure of its own.
            assert_stops_growing(&format!("{what}, with limits,"), || {
                let mut endings = (0..)
                    .map(|step| step * (64 + 4 * step))
                    .map(|memory| block_on(scan(call, layers, memory)));
                let first = endings.find(|ending| *ending != Ending::TooLarge);
                assert_eq!(first.as_ref(), Some(&unlimited));
            });

            assert_stops_growing(&format!("{what}, when dropped,"), || {
                for polls in 0..8 {
                    let mut scan = pin!(scan(call, layers, NO_LIMIT));
                    let mut context = Context::from_waker(Waker::noop());
                    (0..polls).any(|_| scan.as_mut().poll(&mut context).is_ready());
                }
            });
        }
    }
}
