# extentmap

A library for Rust programs that run containers without root. It scans image layer folders for the owners and groups that their files have, and fits a short ID map that covers them all. If there are more runs of IDs than the map may have entries, it merges across the smallest gaps, which wastes the fewest host IDs. It can fit one pooled map, or a user map and a group map around entries that you pin, such as last time's map.

## Use it
Build the crate, and add `stet_extentmap = { path = "dist/rust" }` to your dependencies:

    stet release extentmap.stet --lib rust -o dist/rust

```rust
use stet_extentmap::{fit_layers, stet, HostRange};

fn main() -> Result<(), stet::BoxError> {
    let layers: Vec<String> = std::env::args().skip(1).collect();
    let host = HostRange { start: 100_000, count: 65_536 };

    // In async code, await it on any executor instead.
    let map = stet::block_on(fit_layers(&layers, &host, 124))?;
    for extent in &map.extents {
        println!("{} {} {}", extent.container_start, extent.host_start, extent.count);
    }
    println!("{} wasted", map.wasted);
    Ok(())
}
```

- `fit_layers(folders, host, max_extents)` scans and fits. Owners and groups share one map, which serves as both `uid_map` and `gid_map`. The scan runs on the thread that polls it, and gives way to other futures between files. Dropping the future stops it.
- `fit_ids(ids, host, max_extents)` fits a set of IDs that you already have.

Both fail with `HostRangeTooSmall { needed, available }` if no map within the limit fits. If gaps were merged, a higher limit may do instead of a longer range. `fit_layers` also fails with an `IoError` that names the path, if part of a layer can't be examined.

### Two maps, with pins
A pin is an entry that you dictate, such as the container's root mapped to your own ID. Its host IDs may lie inside the range or outside it. Extra IDs count as in use whether or not a file has them.

```rust
let users = MapRequest {
    host: HostRange { start: 100_000, count: 65_536 },
    extra_ids: [65_534].into(),
    pins: vec![Pin { container_start: 0, host_start: 1000, count: 1 }],
};
let groups = MapRequest {
    host: HostRange { start: 200_000, count: 65_536 },
    extra_ids: [].into(),
    pins: vec![Pin { container_start: 0, host_start: 100, count: 1 }],
};
let maps = fit_rootless(&layers, &users, &groups, 100).await?;
// maps.users is for uid_map, and maps.groups for gid_map.
```

- `fit_rootless(folders, users, groups, max_extents)` scans once, as `fit_layers` does, and fits one map over the owners and another over the groups. The limit applies to each separately, and counts its pins.
- `fit_pinned_ids(ids, request, max_extents)` fits one such map over IDs that you already have.

The fitted extents take consecutive host IDs, from the lowest ID of the range that no pin has. One that would run into a pin moves up past it, and the rest follow.

`fit_pinned_ids` fails with a `MapProblem`, which is the first of these that applies:
- `BadPin { pin, fault }`: a pin is empty, reaches ID 4294967295, or shares a container ID or a host ID with another pin.
- `LimitTooSmall { needed, given }`: every map with these pins has at least `needed` entries. That least limit is also the most wasteful, since it merges every gap that it can, so allow more. The range may still be too small at that limit.
- `HostRangeTooSmall { needed, available }`: the fitted extents need more IDs than are available, which are those of the range that no pin has. If gaps were merged, `needed` counts their IDs too, so try a higher limit before you ask for a longer range.
- `PinsInTheWay { needed, available, least_count }`: enough IDs are available, but pins break them up, and the fitted extents don't fit between those, whole and in order. Another map might fit, with its extents split or reordered, or merged across other gaps that are just as wide. The library doesn't look for one. `least_count` is the count of the shortest range that would do, with the same start, pins and limit, or `None` if no valid range from that start would. A higher limit may do instead, but only if gaps were merged.

`fit_rootless` fails with a `MapError { map, problem }`, which says which map the problem is about, or with an `IoError`. It reports a bad pin before any scan, then a layer that can't be read, then the user map, and last the group map. So once the user map is mended, the group map may still fail.

### Carry a map over to an image's next version
If you fit a map afresh, one new ID can move the host IDs of all those above it, and the files in your volumes then belong to the wrong users. So keep each map, and give its entries back as the pins, with the same range. They stay where they are, and only the new IDs are fitted.

```rust
fn carried_over(request: &MapRequest, old: &IdMap) -> MapRequest {
    let pins = old.extents.iter().map(|entry| Pin {
        container_start: entry.container_start,
        host_start: entry.host_start,
        count: entry.count,
    });
    MapRequest { pins: pins.collect(), ..request.clone() }
}

let users = carried_over(&users, &maps.users);
let groups = carried_over(&groups, &maps.groups);
let next_maps = fit_rootless(&next_layers, &users, &groups, 124).await?;
```

- The old entries replace your pins, since they already include them. A pin that's given twice is refused.
- They count against the limit and are never merged, so a map that has reached its limit has no room for a new extent. Fit the first version with a limit below 124, to leave room, and raise it later.
- **Allow more entries than `LimitTooSmall` asks for, and look at `wasted` before you keep a map.** The least limit is the most wasteful, and an entry that you keep holds its host IDs for good. `wasted` counts only the newly fitted extents, so no later call shows that waste again.
- **Never raise the limit above 124,** in any version, and the map's text always fits the kernel's page. A lower limit can't shorten the entries that are carried over, so once they're too long, only fitting afresh helps.

For example, say that the old map is (0, 1000, 1), (1, 100000, 1), (8, 100001, 1) and (33, 100002, 1), and the new IDs are 101 and 65534. Limit 4 fails, and says that 5 would do.

| Limit | New entries | Wasted | Left of the range 100000:65536 | With the range 100000:5 |
|-|-|-|-|-|
| 5 | (101, 100003, 65434) | 65,432 | 99 | fails: 65,434 needed, 2 available |
| 6 | (101, 100003, 1), (65534, 100004, 1) | 0 | 65,531 | the same map |

### For every call
Scan from outside the container's user namespace, since inside one the kernel reports each unmapped owner as 65534. The layers have to have the image's own IDs on disk, and not ones that an earlier map has shifted.

A scan reads only owners and groups, so **an ID that's only in an ACL is left out,** with no error. If a folder is owned by 0:0, and its ACL lets group 4 read it, the group map has only ID 0, and group 4 doesn't exist in the container. To cure that, give `fit_rootless` the ID among that map's `extra_ids`. `fit_layers` takes none.

Linux takes up to 340 entries, but only if their text is shorter than a page, usually 4,096 bytes. The library doesn't check that. A line takes at most 33 bytes, so 124 entries always fit. If the kernel refuses a longer map, a lower limit can merge its fitted extents, but not its pins.

### Limit a scan's memory
A scan holds all the names of the folders that it's in, so a huge folder takes a lot of memory: about 16 MB for 200,000 short names. To guard against that, limit the call:

```rust
let limits = stet::Limits::new().memory(64 << 20);
let map = limits.over(fit_layers(&layers, &host, 124)).await?;
```

A call that reaches its limit fails as `TooLarge`, and frees all its memory, so repeating it doesn't keep growing your process. For that, a scan needs 96 KiB to spare whenever it lists a folder, so even the smallest layer needs a limit of about 110 KiB.

The allocator may keep freed memory for later calls, and the library can't make it return that to the system. So a process may grow over its first few scans, by about as much as one scan uses, and then it levels off. On one machine, it settled at 7 MB with a limit of 4 MB, and at 97 MB with a limit of 90 MB. To keep less, set a lower limit.

## The demo
hosts/rust is a small command that prints the map as `uid_map` lines. Its arguments are the host range, the limit on extents and the layers. Build the crate first, and then try it on any folder that you can read:

    cargo run --quiet --manifest-path hosts/rust/Cargo.toml -- 100000:65536 5 /usr/share

Two more forms take pins and extra IDs. The first fits both maps, and prints the one that you name. It prints nothing unless both can be made. The second fits the IDs that you list, with no scan:

    fit-map users|groups USER_MAP GROUP_MAP MAX_EXTENTS LAYER...
    fit-map ids MAP MAX_EXTENTS [ID...]

Each map is its host range, and then any number of `,pin=CONTAINER_START:HOST_START:COUNT` and `,extra=ID`:

    fit-map users 100000:65536,pin=0:1000:1,extra=65534 200000:65536,pin=0:100:1 5 /usr/share

To carry a map over, turn each line that was printed into a pin:

    fit-map ids 100000:65536,pin=0:1000:1 7 1 8 33 > old_map
    fit-map ids "100000:65536$(awk '{ printf ",pin=%s:%s:%s", $1, $2, $3 }' old_map)" 7 1 5 8 33

On one machine, a million files with two million different IDs took 3 s. That used 65 MB for a pooled map, and 85 MB for two maps with 150 pins each.

## What's proved
### A pooled map
For any set of IDs, whether you pass it or the scan found it:
- Every ID falls inside exactly one extent.
- The extents are sorted, never overlap, and are no more numerous than the limit.
- No map within the limit wastes fewer IDs, and `wasted` is exactly the number of mapped IDs that aren't in the set.
- Narrower gaps are merged before wider ones, and of equally wide gaps the highest are merged first. Consecutive IDs always share an extent.
- The map stays inside the host range, and uses no host ID twice. No extent is empty or reaches the reserved ID 4294967295.
- The extents take consecutive host IDs from the start of the range, in the order of their container IDs.
- The same IDs, range and limit always give the same map, in whatever order the IDs were found.
- `HostRangeTooSmall` comes only if no map within the limit fits, and `needed` is exactly the size of the smallest one.
- Fitting always ends, and never overflows or panics, provided that memory doesn't run out.

### A map with pins
For any IDs, whether you pass them or the scan found them, and any extra IDs and pins:
- Each pin is in the map exactly as you gave it. No two entries share a container ID or a host ID.
- Every ID in use falls inside exactly one entry.
- The entries are sorted by container ID, and are no more numerous than the limit.
- No entry is empty or reaches the reserved ID.
- The fitted extents stay inside the range. In the order of their container IDs, each takes the lowest block of host IDs that has no pin in it and lies above the fitted extent before it.
- So unless one would run into a pin, they take consecutive host IDs, from the lowest ID of the range that no pin has.
- If you give a map's entries back as its pins, and change nothing else, the call succeeds with the same entries.
- No map with your pins, within the limit, wastes fewer IDs, and `wasted` is exactly the number of IDs in fitted extents that aren't in use.
- Gaps with no pin in them are merged in the same order as in a pooled map.
- The same IDs, request and limit always give the same map, whatever the order of the IDs or the pins.
- `BadPin` comes exactly when a pin is bad. It names one of your pins, and a fault that this pin really has.
- `LimitTooSmall` comes only if no map with your pins is within the limit, and `needed` is exactly the least limit that has one.
- `HostRangeTooSmall` comes only if your limit is high enough, but no map with your pins, within that limit, fits the range. `needed` is exactly the fewest host IDs that the fitted extents could take, and `available` is exactly the number of IDs in the range that no pin has.
- `PinsInTheWay` gives the same two numbers, just as exactly. It comes only if enough IDs are available, but pins leave no `needed` of them in a row.
- Its `least_count` is exact. With the same start, IDs, pins and limit, every range of that count or more succeeds, and no shorter one does. That range is a valid one, and if there's no count, no range from that start succeeds.
- `PinsInTheWay` also means that at least one of the least wasteful maps can't be placed with its extents whole and in order. Where several tie, another may fit. That the call tried the right one, with the highest of equal gaps merged, is only tested.
- If the pins all lie outside the range, all of it is available, the fitted extents are consecutive from its start, and `PinsInTheWay` never comes.
- Fitting always ends, and never overflows or panics, provided that memory doesn't run out.

`fit_rootless` fits the user map over the scan's owners, and the group map over its groups. Its failures come in the order that's given above, and a `MapError` names the map that it's about.

### The scan
`fit_layers` scans once. `fit_rootless` scans once if all the pins are good, and otherwise not at all. Each fails with an `IoError` exactly when its scan fails, and the error is the scan's own. Neither panics, provided that memory doesn't run out and that the system reports valid IDs.

If a scan succeeds:
- It has looked up each layer's own folder, and walked it with the walk in Stet's standard library.
- It has looked up every entry that the walk reported, of whatever kind, and never told the walk to skip a folder or to stop.
- The walk reported no failure, and none of those lookups failed or found its file gone.
- It returns exactly the owners and the groups that those lookups gave. None is dropped, none is added, and an owner is never taken for a group, or a group for an owner.

Any scan, even one that fails, opens only the layers by their paths. It reaches all else from an open folder, by calls that follow no link. The compiler also checks that the library only reads files. The system may still update a folder's access time when it's listed.

### Where the proofs stop
- They don't say that the walk reports everything in a layer, or that a scan ever succeeds or ends.
- They don't say that the path which is opened is spelled just as you gave it.
- They trust the standard library's claims, and that the system's calls do what they say.
- They don't cover a layer that changes during a scan. A file or folder that's moved meanwhile can be left out with no error, so keep the layers still.

## What's only tested
- **That a scan of readable layers succeeds, and reaches every file.** It's compared with an independent walk of drawn trees, both on a simulated disk and from Rust on a real one. The real trees have links, hard links, pipes, sockets, devices and whiteouts. Mounted disks are only simulated. Other tests have a very deep tree and very wide folders.
- **That the walk reports what it can't read, and that the error names the path.** On the simulated disk, access is denied, and each call of a scan is made to fail in turn.
- **That a layer's path leads to the folder that you named,** including through links and with private-use characters.
- **That a scan's time goes by the number of files,** and hardly by how far down they are. That's timed on 20,000 entries, at the top and 500 folders down.
- **That repeating a scan doesn't grow the process, however it ends.** From Rust, scans are stopped at hundreds of memory limits, dropped part of the way, and left to fail or succeed. The spare 96 KiB comes from measuring Stet's runtime, so run these tests again with a new version of Stet.
- The Rust binding, giving way and cancellation, the wording of errors, and the demo. The demo's output is compared with the kernel's format, and no test gives it to a kernel.

The Rust tests that give files to other owners or make devices run only as root. They include those on drawn trees and on memory.

Arguments are checked on every call. A limit of 0 or over 2^56, the ID 4294967295 among your IDs or extra IDs, or a host range that reaches that ID is rejected as `InvalidArgument`, before any scan.
