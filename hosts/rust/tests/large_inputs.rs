//! Fits a million IDs at a time, with and without pins. Nothing here scans.

mod common;

use common::{pin, request, EVERY_ID};
use std::collections::BTreeSet;

use stet_extentmap::stet::Error;
use stet_extentmap::{fit_ids, fit_pinned_ids, LimitTooSmall, MapProblem, PinsInTheWay};

#[test]
fn a_million_ids_fit_the_kernels_340_extents() {
    // The gaps are 0, 1, ... 3999 over and over, so each width comes 250 times.
    let gaps = (0..1_000_000u32).map(|at| at % 4000);
    let mut ids = BTreeSet::from([0]);
    let mut last = 0;
    for gap in gaps.clone() {
        last += gap + 1;
        ids.insert(last);
    }

    let map = fit_ids(&ids, &EVERY_ID, 340).unwrap();
    assert_eq!(map.extents.len(), 340);
    assert_eq!(map.wasted, gaps.sum::<u32>() - 250 * 3999 - 89 * 3998);
}

#[test]
fn a_million_ids_fit_around_200_000_pins() {
    // Of each 10 IDs, the first is pinned and the odd ones are in use. The pins come in reverse.
    let ids = BTreeSet::from_iter((1..2_000_000).step_by(2));
    let mut map = request(1_000_000, 1_800_000);
    map.pins = (0..200_000).rev().map(|at| pin(at * 10, at)).collect();

    let fitted = fit_pinned_ids(&ids, &map, 400_007).unwrap();
    assert_eq!(fitted.extents.len(), 400_007);
    assert_eq!(fitted.wasted, 800_000 - 7);

    match fit_pinned_ids(&ids, &map, 340) {
        Err(Error::Failed(MapProblem::LimitTooSmall(LimitTooSmall { needed, given }))) => {
            assert_eq!((needed, given), (400_000, 340))
        }
        other => panic!("{other:?}"),
    }
}

#[test]
fn half_a_million_extents_go_past_half_a_million_pins_in_the_range() {
    // Each extent has two IDs. The pins leave holes of one ID and of two in turn.
    let ids = BTreeSet::from_iter((0..1_500_000).filter(|id| id % 3 != 2));
    let mut map = request(0, 1_750_000);
    map.pins = (0..500_000)
        .map(|at| pin(2_000_000 + at, at / 2 * 5 + at % 2 * 2))
        .collect();

    let fitted = fit_pinned_ids(&ids, &map, 1_000_000).unwrap();
    let in_holes = (3..1_250_000).step_by(5);
    let above = (1_250_000..1_750_000).step_by(2);
    let starts = fitted.extents[..500_000].iter().map(|e| e.host_start);
    assert!(starts.eq(in_holes.chain(above)));

    map.host.count -= 1;
    match fit_pinned_ids(&ids, &map, 1_000_000) {
        Err(Error::Failed(MapProblem::PinsInTheWay(error))) => {
            let expected = PinsInTheWay {
                needed: 1_000_000,
                available: 1_249_999,
                least_count: Some(1_750_000),
            };
            assert_eq!(error, expected)
        }
        other => panic!("{other:?}"),
    }
}
