//! Runs the built command on real folders.

mod common;

use common::acl::let_group_read;
use common::Layer;
use std::process::Command;

const PROGRAM: &str = env!("CARGO_BIN_EXE_fit-map");

/// The owner and the group of each file in a small image.
const BASE_OWNERS: &[(u32, u32)] = &[(33, 4), (101, 5), (0, 8), (0, 42)];

/// Returns the exit code, the standard output and the standard error.
fn run(program: &str, args: &[&str]) -> (i32, String, String) {
    let output = Command::new(program).args(args).output().unwrap();
    (
        output.status.code().unwrap(),
        String::from_utf8(output.stdout).unwrap(),
        String::from_utf8(output.stderr).unwrap(),
    )
}

fn fit_map(args: &[&str]) -> (i32, String, String) {
    run(PROGRAM, args)
}

#[test]
#[ignore = "needs root"]
fn prints_the_map_or_how_many_ids_it_needs() {
    let (base, app) = (Layer::new("base"), Layer::new("app"));
    base.add_owned("etc/shadow", 0, 42);
    base.add_owned("var/www/index.html", 33, 33);
    app.add_owned("home/app/.profile", 1000, 1001);
    app.add_owned("tmp/cache", 65534, 65534);

    let map = "0 100000 43\n1000 100043 2\n65534 100045 1\n";
    assert_eq!(
        fit_map(&["100000:65536", "3", &base.path(), &app.path()]),
        (0, map.into(), "host IDs wasted: 40\n".into())
    );

    let refusal = "fit-map: too few host IDs: 1003 needed, 1000 available\n";
    assert_eq!(
        fit_map(&["100000:1000", "2", &base.path(), &app.path()]),
        (1, "".into(), refusal.into())
    );
}

#[test]
#[ignore = "needs root"]
fn scans_a_tree_that_is_deeper_than_it_may_have_files_open() {
    let layer = Layer::new("chain");
    for depth in 1..=300 {
        let file = format!("{}side/file", "next/".repeat(depth));
        layer.add_owned(file, depth as u32, 0);
    }

    let script = r#"ulimit -n 64 && exec "$0" 100000:65536 340 "$1""#;
    assert_eq!(
        run("sh", &["-c", script, PROGRAM, &layer.path()]),
        (0, "0 100000 301\n".into(), "host IDs wasted: 0\n".into())
    );
}

#[test]
#[ignore = "needs root"]
fn prints_the_user_map_or_the_group_map() {
    let layer = Layer::with_owners("rootless", BASE_OWNERS);
    let users = "100000:65536,pin=0:1000:1,extra=65534";
    let groups = "200000:65536,pin=0:100:1";

    let map = "0 1000 1\n33 100000 69\n65534 100069 1\n";
    assert_eq!(
        fit_map(&["users", users, groups, "3", &layer.path()]),
        (0, map.into(), "host IDs wasted: 67\n".into())
    );

    let map = "0 100 1\n4 200000 5\n42 200005 1\n";
    assert_eq!(
        fit_map(&["groups", users, groups, "3", &layer.path()]),
        (0, map.into(), "host IDs wasted: 2\n".into())
    );

    // A container needs both maps, so neither is printed if the other can't be made.
    let refusal = "fit-map: group map: too few host IDs: 6 needed, 5 available\n";
    assert_eq!(
        fit_map(&["users", users, "200000:5,pin=0:100:1", "3", &layer.path()]),
        (1, "".into(), refusal.into())
    );
}

#[test]
#[ignore = "needs root"]
fn an_id_that_is_only_in_an_acl_is_mapped_only_as_an_extra_id() {
    let layer = Layer::new("acl");
    std::fs::create_dir(layer.0.join("journal")).unwrap();
    let_group_read(&format!("{}/journal", layer.path()), 4);

    for (groups, map) in [
        ("200000:65536", "0 200000 1\n"),
        ("200000:65536,extra=4", "0 200000 1\n4 200001 1\n"),
    ] {
        assert_eq!(
            fit_map(&["groups", "100000:65536", groups, "340", &layer.path()]),
            (0, map.into(), "host IDs wasted: 0\n".into())
        );
    }
}

#[test]
fn fits_ids_with_no_scan() {
    let request = "100000:2,pin=33:5003:1,extra=40,pin=0:5000:3,extra=1";
    let map = "0 5000 3\n7 100000 1\n33 5003 1\n40 100001 1\n";
    assert_eq!(
        fit_map(&["ids", request, "4", "0", "7", "33"]),
        (0, map.into(), "host IDs wasted: 0\n".into())
    );

    let refusal = "fit-map: the limit is too low: 2 entries needed, 1 allowed\n";
    assert_eq!(
        fit_map(&["ids", "100000:0,pin=0:1000:1,pin=1:1001:1", "1"]),
        (1, "".into(), refusal.into())
    );
}

/// Writes a map that the command has printed as a request for the next one.
fn carried_over(range: &str, printed: &str) -> String {
    let pins = printed
        .lines()
        .map(|line| format!(",pin={}", line.replace(' ', ":")));
    format!("{range}{}", pins.collect::<String>())
}

#[test]
#[ignore = "needs root"]
fn carries_both_maps_over_to_an_image_with_another_layer() {
    let base = Layer::with_owners("old", BASE_OWNERS);
    let added = Layer::with_owners("added", &[(50, 6), (999, 999), (1005, 999)]);
    let (base, added) = (base.path(), added.path());

    let users = "100000:65536,pin=0:1000:1,extra=65534";
    let groups = "200000:65536,pin=0:100:1";
    let (_, old_users, _) = fit_map(&["users", users, groups, "3", &base]);
    let (_, old_groups, _) = fit_map(&["groups", users, groups, "3", &base]);
    let users = carried_over("100000:65536", &old_users);
    let groups = carried_over("200000:65536", &old_groups);

    let map = "0 1000 1\n33 100000 69\n999 100070 7\n65534 100069 1\n";
    assert_eq!(
        fit_map(&["users", &users, &groups, "4", &base, &added]),
        (0, map.into(), "host IDs wasted: 5\n".into())
    );

    let map = "0 100 1\n4 200000 5\n42 200005 1\n999 200006 1\n";
    assert_eq!(
        fit_map(&["groups", &users, &groups, "4", &base, &added]),
        (0, map.into(), "host IDs wasted: 0\n".into())
    );
}

#[test]
fn fits_ids_around_pins_in_the_range() {
    let map = "0 99998 4\n5 100002 3\n";
    for request in ["100000:5,pin=0:99998:4", &carried_over("100000:5", map)] {
        let (code, output, _) = fit_map(&["ids", request, "2", "5", "7"]);
        assert_eq!((code, output.as_str()), (0, map));
    }

    let refusal = "fit-map: pins are in the way: 3 host IDs needed, 4 available but not in a row; \
        a range of 6 would do\n";
    assert_eq!(
        fit_map(&["ids", "100000:5,pin=0:100002:1", "2", "5", "7"]),
        (1, "".into(), refusal.into())
    );
}

#[test]
fn says_when_no_range_would_get_past_the_pins() {
    let refusal = "fit-map: pins are in the way: 3 host IDs needed, 3 available but not in a row; \
        no range from that start would do\n";
    assert_eq!(
        fit_map(&[
            "ids",
            "4294967291:4,pin=0:4294967292:1",
            "2",
            "10",
            "11",
            "12"
        ]),
        (1, "".into(), refusal.into())
    );
}

#[test]
#[ignore = "needs root"]
fn says_after_a_scan_what_range_would_get_past_the_pins() {
    let layer = Layer::with_owners("in-the-way", &[(0, 10), (0, 11), (0, 12)]);

    let refusal = "fit-map: group map: pins are in the way: 3 host IDs needed, \
        3 available but not in a row; a range of 5 would do\n";
    let groups = "200000:4,pin=0:200001:1";
    assert_eq!(
        fit_map(&["groups", "100000:65536", groups, "2", &layer.path()]),
        (1, "".into(), refusal.into())
    );
}

#[test]
fn names_a_bad_pin_before_a_missing_layer() {
    let refusal = "fit-map: group map: the pin (0, 1000, 0) is empty\n";
    assert_eq!(
        fit_map(&["users", "1:1", "1:1,pin=0:1000:0", "1", "no-such-layer"]),
        (1, "".into(), refusal.into())
    );
}

#[test]
fn names_a_missing_layer() {
    let refusal = "fit-map: \"no-such-layer\": no such file or folder\n";
    assert_eq!(
        fit_map(&["1:1", "1", "no-such-layer"]),
        (1, "".into(), refusal.into())
    );
}

#[test]
fn prints_no_lines_for_no_ids() {
    assert_eq!(
        fit_map(&["ids", "100000:65536", "1"]),
        (0, "".into(), "host IDs wasted: 0\n".into())
    );
}

#[test]
fn arguments_that_the_library_rejects_are_a_failure() {
    for args in [
        ["ids", "100000:65536", "0", "1"],
        ["ids", "100000:65536", "1", "4294967295"],
        ["ids", "4294967290:6", "1", "1"],
    ] {
        let (code, output, _) = fit_map(&args);
        assert_eq!((code, output.as_str()), (1, ""), "{args:?}");
    }
}

#[test]
fn malformed_arguments_get_the_usage() {
    for line in [
        "",
        "1:1 1",
        "1 1 a",
        "-1:1 1 a",
        "1:4294967296 1 a",
        "1:1 x a",
        "1:1:1 1 a",
        "1:1,extra=0 1 a",
        "users 1:1 1:1 1",
        "groups 1:1 1 a",
        "both 1:1 1:1 1 a",
        "users 1:1,pin=0:5 1:1 1 a",
        "users 1:1 1:1,pin=0:5:1:1 1 a",
        "users pin=0:5:1 1:1 1 a",
        "ids 1:1",
        "ids 1:1, 1",
        "ids 1:1,7 1",
        "ids 1:1,extra=-1 1",
        "ids 1:1 1 a",
    ] {
        let (code, output, message) = fit_map(&line.split_whitespace().collect::<Vec<_>>());
        assert_eq!((code, output.as_str()), (2, ""), "{line}");
        assert!(message.starts_with("usage: "), "{line}");
    }
}
