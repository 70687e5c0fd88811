//! Calls the functions that take pins, for what the binding adds and for large inputs.

mod common;

use common::{assert_invalid_argument, request};
use std::collections::BTreeSet;

use stet_extentmap::stet::{block_on, Error};
use stet_extentmap::{
    fit_pinned_ids, fit_rootless, BadPin, FitRootlessFailure, LimitTooSmall, MapError, MapKind,
    MapProblem, MapRequest, Pin, PinFault, PinsInTheWay, RootlessMaps,
};

fn pin(container_start: u32, host_start: u32) -> Pin {
    Pin {
        container_start,
        host_start,
        count: 1,
    }
}

fn fit_missing_layer(
    users: &MapRequest,
    groups: &MapRequest,
    limit: usize,
) -> Result<RootlessMaps, Error<FitRootlessFailure>> {
    let layers = ["no-such-layer".into()];
    block_on(fit_rootless(&layers, users, groups, limit))
}

#[test]
fn bad_arguments_are_rejected_before_any_scan() {
    let good = request(1, 1);
    let mut reserved = request(1, 1);
    reserved.extra_ids.insert(u32::MAX);

    for (map, limit) in [(&reserved, 1), (&request(1, u32::MAX), 1), (&good, 0)] {
        for (users, groups) in [(map, &good), (&good, map)] {
            assert_invalid_argument(fit_missing_layer(users, groups, limit));
        }
        assert_invalid_argument(fit_pinned_ids(&BTreeSet::new(), map, limit));
    }
}

#[test]
fn a_pin_that_starts_at_the_reserved_id_is_named_like_any_bad_pin() {
    for bad in [pin(u32::MAX, 7), pin(7, u32::MAX)] {
        let mut groups = request(100, 1);
        groups.pins = vec![pin(0, 0), bad];
        let expected = MapError {
            map: MapKind::Group,
            problem: MapProblem::BadPin(BadPin {
                pin: bad,
                fault: PinFault::ReachesReservedId,
            }),
        };
        match fit_missing_layer(&request(1, 1), &groups, 9) {
            Err(Error::Failed(FitRootlessFailure::MapError(error))) => assert_eq!(error, expected),
            other => panic!("{other:?}"),
        }
    }
}

#[test]
fn a_million_ids_fit_around_200_000_pins() {
    // Of each 10 IDs, the first is pinned and the odd ones are in use. The pins come in reverse.
    let ids = BTreeSet::from_iter((1..2_000_000).step_by(2));
    let mut map = request(1_000_000, 1_800_000);
    map.pins = (0..200_000).rev().map(|at| pin(at * 10, at)).collect();

    let fitted = fit_pinned_ids(&ids, &map, 400_007).unwrap();
    assert_eq!(fitted.extents.len(), 400_007);
    assert_eq!(fitted.wasted, 800_000 - 7);

    match fit_pinned_ids(&ids, &map, 340) {
        Err(Error::Failed(MapProblem::LimitTooSmall(LimitTooSmall { needed, given }))) => {
            assert_eq!((needed, given), (400_000, 340))
        }
        other => panic!("{other:?}"),
    }
}

#[test]
fn half_a_million_extents_go_past_half_a_million_pins_in_the_range() {
    // Each extent has two IDs. The pins leave holes of one ID and of two in turn.
    let ids = BTreeSet::from_iter((0..1_500_000).filter(|id| id % 3 != 2));
    let mut map = request(0, 1_750_000);
    map.pins = (0..500_000)
        .map(|at| pin(2_000_000 + at, at / 2 * 5 + at % 2 * 2))
        .collect();

    let fitted = fit_pinned_ids(&ids, &map, 1_000_000).unwrap();
    let in_holes = (3..1_250_000).step_by(5);
    let above = (1_250_000..1_750_000).step_by(2);
    let starts = fitted.extents[..500_000].iter().map(|e| e.host_start);
    assert!(starts.eq(in_holes.chain(above)));

    map.host.count -= 1;
    match fit_pinned_ids(&ids, &map, 1_000_000) {
        Err(Error::Failed(MapProblem::PinsInTheWay(error))) => {
            let expected = PinsInTheWay {
                needed: 1_000_000,
                available: 1_249_999,
                least_count: Some(1_750_000),
            };
            assert_eq!(error, expected)
        }
        other => panic!("{other:?}"),
    }
}
