//! Checks which arguments the binding rejects, and how the library's failures arrive in Rust.

mod common;

use common::{assert_invalid_argument, pin, request, Layer, EVERY_ID};
use std::collections::BTreeSet;

use stet_extentmap::stet::{block_on, Error};
use stet_extentmap::{
    fit_ids, fit_layers, fit_pinned_ids, fit_rootless, BadPin, FitLayersFailure,
    FitRootlessFailure, HostRange, MapError, MapKind, MapProblem, MapRequest, PinFault,
    RootlessMaps, SystemFsError,
};

fn fit_missing_layer(
    users: &MapRequest,
    groups: &MapRequest,
    limit: usize,
) -> Result<RootlessMaps, Error<FitRootlessFailure>> {
    let layers = ["no-such-layer".into()];
    block_on(fit_rootless(&layers, users, groups, limit))
}

#[test]
fn bad_arguments_are_rejected_before_any_scan() {
    let good = request(1, 1);
    let mut reserved = request(1, 1);
    reserved.extra_ids.insert(u32::MAX);

    for (map, limit) in [(&reserved, 1), (&request(1, u32::MAX), 1), (&good, 0)] {
        for (users, groups) in [(map, &good), (&good, map)] {
            assert_invalid_argument(fit_missing_layer(users, groups, limit));
        }
        assert_invalid_argument(fit_pinned_ids(&BTreeSet::new(), map, limit));
    }
}

#[test]
fn a_pin_that_starts_at_the_reserved_id_is_named_like_any_bad_pin() {
    for bad in [pin(u32::MAX, 7), pin(7, u32::MAX)] {
        let mut groups = request(100, 1);
        groups.pins = vec![pin(0, 0), bad];
        let expected = MapError {
            map: MapKind::Group,
            problem: MapProblem::BadPin(BadPin {
                pin: bad,
                fault: PinFault::ReachesReservedId,
            }),
        };
        match fit_missing_layer(&request(1, 1), &groups, 9) {
            Err(Error::Failed(FitRootlessFailure::MapError(error))) => assert_eq!(error, expected),
            other => panic!("{other:?}"),
        }
    }
}

#[test]
fn arguments_that_the_kernel_would_refuse_are_rejected() {
    let past_the_end = HostRange {
        start: 1,
        ..EVERY_ID
    };
    for (id, host, limit) in [
        (u32::MAX, &EVERY_ID, 1),
        (0, &past_the_end, 1),
        (0, &EVERY_ID, 0),
    ] {
        assert_invalid_argument(fit_ids(&BTreeSet::from([id]), host, limit));
    }
}

#[test]
fn a_failure_has_its_path_and_reason() {
    let layer = Layer::new("failure");
    let file = layer.add("file").to_str().unwrap().to_owned();
    match block_on(fit_layers(&[layer.path(), file.clone()], &EVERY_ID, 1)) {
        Err(Error::Failed(FitLayersFailure::IoError(error))) => {
            assert_eq!((error.path, error.reason), (file, SystemFsError::NotFolder))
        }
        other => panic!("{other:?}"),
    }
}

#[test]
fn a_path_with_a_zero_byte_is_refused_and_not_cut_short() {
    let layer = Layer::new("zero");
    match block_on(fit_layers(&[layer.path() + "\0/other"], &EVERY_ID, 1)) {
        Err(Error::Failed(FitLayersFailure::IoError(error))) => {
            assert_eq!(error.reason, SystemFsError::Invalid)
        }
        other => panic!("{other:?}"),
    }
}
