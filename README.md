# extentmap

This is a library for Rust programs that run containers without root. It scans an image's layer folders for the owners and groups that their files have, and fits a short ID map that covers them all.

An **ID map** tells Linux which user or group ID on the host stands for each ID in a container. It's what you write to `uid_map` and `gid_map`. Without root you have only a limited **range** of host IDs, such as a line of /etc/subuid gives you, and the kernel takes only a limited number of lines.

- An **entry** is one line of a map, with a container start, a host start and a count. The entry `33 100001 10` gives the container's IDs 33 to 42 the host IDs 100001 to 100010.
- An **extent** is a block of consecutive IDs. Each entry maps one, so in Rust every entry is an `Extent`.
- A **pin** is an entry that you dictate, such as the container's root mapped to your own ID.
- A **fitted extent** is an entry that the library chooses, to cover IDs in use that no pin covers. It takes its host IDs from your range.

You set a **limit** on the number of entries. If the IDs would need more, the library merges neighbors across the smallest gaps. The unused IDs in those gaps take up host IDs too, and are the map's **waste**.

## Try it
Run these commands in this folder. They build the crate and `fit-map`, a small demo that calls it, and put the demo on your path.

```sh
stet release extentmap.stet --lib rust -o dist/rust
cargo build --quiet --manifest-path hosts/rust/Cargo.toml
export PATH="$PWD/hosts/rust/target/debug:$PATH"
```

Next, make a layer that uses the IDs 0, 33, 42 and 1000. If you aren't root, put `sudo` before each `chown`.

```sh
mkdir -p tmp/layer
touch tmp/layer/shadow tmp/layer/www tmp/layer/home
chown 0:0 tmp/layer
chown 0:42 tmp/layer/shadow
chown 33:33 tmp/layer/www
chown 1000:1000 tmp/layer/home
```

Now fit a map, with the 65,536 host IDs from 100000 on, and a limit of 3 entries:

```console
$ fit-map 100000:65536 3 tmp/layer
0 100000 1
33 100001 10
1000 100011 1
host IDs wasted: 8
```

Four IDs have to share three entries, so the closest two, 33 and 42, are merged. That wastes the eight IDs between them.

## Call it from Rust
Add `stet_extentmap = { path = "dist/rust" }` to your dependencies, with the path from your own project. Given `tmp/layer`, this program prints the same four lines as the demo did.

```rust
use stet_extentmap::{fit_layers, stet, HostRange};

fn main() -> Result<(), stet::BoxError> {
    let layers: Vec<String> = std::env::args().skip(1).collect();
    let host = HostRange { start: 100_000, count: 65_536 };

    // In async code, await it on any executor instead.
    let map = stet::block_on(fit_layers(&layers, &host, 3))?;
    for extent in &map.extents {
        println!("{} {} {}", extent.container_start, extent.host_start, extent.count);
    }
    println!("host IDs wasted: {}", map.wasted);
    Ok(())
}
```

The library has four functions:
- `fit_layers(folders, host, max_extents)` scans the layers and fits a **pooled map**, which has no pins and covers both owners and groups. It serves as both `uid_map` and `gid_map`.
- `fit_rootless(folders, users, groups, max_extents)` scans once, and fits one map over the owners and another over the groups. The limit applies to each separately, and counts its pins.
- `fit_ids(ids, host, max_extents)` and `fit_pinned_ids(ids, request, max_extents)` fit one map of each kind over IDs that you already have.

### Two maps, with pins
A `MapRequest` gives one map's range, its pins and its extra IDs. A pin's host IDs may lie inside the range or outside it. Extra IDs count as in use whether or not a file has them.

```rust
let users = MapRequest {
    host: HostRange { start: 100_000, count: 65_536 },
    extra_ids: [65_534].into(),
    pins: vec![Pin { container_start: 0, host_start: 1000, count: 1 }],
};
let groups = MapRequest {
    host: HostRange { start: 200_000, count: 65_536 },
    extra_ids: [].into(),
    pins: vec![Pin { container_start: 0, host_start: 100, count: 1 }],
};
let maps = fit_rootless(&layers, &users, &groups, 100).await?;
// maps.users is for uid_map, and maps.groups for gid_map.
```

The demo takes the two requests, the limit and the layers. It prints the map that you name, `users` or `groups`, but only if both can be made. Each request is a range, and then any number of `,pin=CONTAINER_START:HOST_START:COUNT` and `,extra=ID`.

```console
$ fit-map users 100000:65536,pin=0:1000:1,extra=65534 200000:65536,pin=0:100:1 100 tmp/layer
0 1000 1
33 100000 1
1000 100001 1
65534 100002 1
host IDs wasted: 0
```

### Carry a map over to an image's next version
If you fit a map afresh, one new ID can move the host IDs of all those above it, and the files in your volumes then belong to the wrong users. So keep each map, and give its entries back as the pins, with the same range. They stay where they are, and only the new IDs are fitted. The old entries already include your pins, so they replace them. A pin that's given twice is refused.

```rust
fn carried_over(request: &MapRequest, old: &IdMap) -> MapRequest {
    let pins = old.extents.iter().map(|entry| Pin {
        container_start: entry.container_start,
        host_start: entry.host_start,
        count: entry.count,
    });
    MapRequest { pins: pins.collect(), ..request.clone() }
}

let users = carried_over(&users, &maps.users);
let groups = carried_over(&groups, &maps.groups);
let next_maps = fit_rootless(&next_layers, &users, &groups, 124).await?;
```

The demo's `ids` form takes one request, the limit and a list of IDs. Here the second version gains the ID 5, and the others don't move:

```console
$ fit-map ids 100000:65536,pin=0:1000:1 7 1 8 33 > tmp/old_map
host IDs wasted: 0
$ fit-map ids "100000:65536$(awk '{ printf ",pin=%s:%s:%s", $1, $2, $3 }' tmp/old_map)" 7 1 5 8 33
0 1000 1
1 100000 1
5 100003 1
8 100001 1
33 100002 1
host IDs wasted: 0
```

## Choose the limit
**Keep the limit at 124 or below, in every version.** Linux takes up to 340 entries, but only if their text is shorter than a page, which is usually 4,096 bytes. The library doesn't check that. A line takes at most 33 bytes, so 124 entries always fit. If the kernel refuses a longer map, a lower limit can merge its fitted extents, but never its pins. So once carried-over entries are too long, only fitting afresh helps.

**Start lower if you'll carry the map over,** and raise the limit in later versions. The old entries count against it, so a map that has reached its limit has no room for a new extent.

**Try a higher limit before you ask for a longer range.** Merged gaps take up host IDs, so if any were merged, more entries may cure `HostRangeTooSmall` or `PinsInTheWay`. If none were, a higher limit won't help.

**Allow more entries than `LimitTooSmall` asks for, and look at `wasted` before you keep a map.** The least limit merges every gap that it can, so it's the most wasteful, and the range may still be too small for it. An entry that you keep holds its host IDs for good, and no later call shows its waste again, since a pin's IDs never count as waste.

For example, say that the old map has four entries, and the new IDs are 101 and 65534. Limit 4 fails, and says that 5 would do. Limit 5 puts both in one extent, which takes 65,434 host IDs and wastes 65,432. Limit 6 takes two and wastes none.

## When a call fails
A call reports the first of these that applies. A pooled map can meet only 1, 3 and 5.

1. `InvalidArgument` means that the limit is 0 or over 2^56, or that the reserved ID 4294967295 is among your IDs or extra IDs, or in your range. That's checked on every call.
2. `BadPin { pin, fault }` means that a pin is empty, reaches the reserved ID, or shares a container ID or a host ID with another pin of its map.
3. `IoError` names a path in a layer that can't be examined.
4. `LimitTooSmall { needed, given }` means that every map with your pins has at least `needed` entries.
5. `HostRangeTooSmall { needed, available }` means that the fitted extents need more host IDs than are available. The available IDs are those of the range that no pin has.
6. `PinsInTheWay { needed, available, least_count }` means that enough IDs are available, but the fitted extents don't fit between the pins, whole and in order. Another map might fit, with its extents split or reordered, or merged across other gaps that are just as wide, but the library doesn't look for one. `least_count` is the count of the shortest range from the same start that would do, or `None` if no valid range would.

`fit_pinned_ids` returns 2, 4, 5 and 6 as a `MapProblem`. `fit_rootless` puts that in a `MapError { map, problem }`, which says which map it's about. It checks both maps' pins before it scans, and then goes through 4 to 6 for the user map before the group map. So once the user map is mended, the group map may still fail.

## Before you scan
**Scan from outside the container's user namespace,** since inside one the kernel reports each unmapped owner as 65534. The layers have to have the image's own IDs on disk, and not ones that an earlier map has shifted.

**Keep the layers still.** A file or folder that's moved during a scan can be left out with no error.

**An ID that's only in an ACL is left out,** also with no error, since a scan reads only owners and groups. If a folder is owned by 0:0, and its ACL lets group 4 read it, group 4 won't exist in the container. To cure that, give `fit_rootless` the ID among that map's `extra_ids`. `fit_layers` takes none.

A scan runs on the thread that polls it, and gives way to other futures between files. Dropping the future stops it. On one machine, a million files with two million different IDs took 3 s. That used 65 MB for a pooled map, and 85 MB for two maps with 150 pins each.

### Limit a scan's memory
A scan holds all the names of the folders that it's in, which takes about 16 MB for 200,000 short names. To guard against a huge folder, limit the call:

```rust
let limits = stet::Limits::new().memory(64 << 20);
let map = limits.over(fit_layers(&layers, &host, 124)).await?;
```

A call that reaches its memory limit fails as `TooLarge`, and frees all its memory. For that, a scan needs 96 KiB to spare whenever it lists a folder, so even the smallest layer needs about 110 KiB.

The allocator may keep freed memory for later calls, and the library can't make it return that to the system. So a process may grow over its first few scans, by about as much as one scan uses, and then it levels off. On one machine, memory limits of 4 MB and 90 MB left it at 7 MB and 97 MB. To keep less, set a lower limit.

## What's proved
### Every map
These hold for a pooled map and for a map with pins, whether you passed the IDs or a scan found them.
- Every ID in use falls inside exactly one entry.
- The entries are sorted by container ID, and are no more numerous than the limit. No two share a container ID or a host ID, and none is empty or reaches the reserved ID.
- Each pin is in the map exactly as you gave it.
- No map with the same pins, within the limit, wastes fewer IDs. `wasted` is exactly the number of IDs in fitted extents that aren't in use.
- Of the gaps with no pin in them, narrower ones are merged before wider ones, and of equally wide ones the highest are merged first. Consecutive IDs in use that no pin covers always share an extent.
- The fitted extents stay inside the range. In the order of their container IDs, each takes the lowest block of host IDs that has no pin in it and lies above the fitted extent before it. So they're consecutive from the lowest available ID, unless one would run into a pin.
- The same IDs, range, pins and limit always give the same map, whatever the order of the IDs or the pins.
- `HostRangeTooSmall` comes only if the limit is high enough, but no map with your pins, within that limit, fits the range. `needed` is exactly the fewest host IDs that the fitted extents could take, and `available` is exact too.
- Fitting always ends, and never overflows or panics, provided that memory doesn't run out.

### Only for a map with pins
- If you give its entries back as its pins, and change nothing else, the call succeeds with the same entries.
- `BadPin` comes exactly when a pin is bad. It names one of your pins, and a fault that this pin really has.
- `LimitTooSmall` comes only if no map with your pins is within the limit, and `needed` is exactly the least limit that has one.
- `PinsInTheWay` has the same exact `needed` and `available`. It comes only if enough IDs are available, but pins leave no `needed` of them in a row, and at least one of the least wasteful maps can't be placed whole and in order. So it never comes if the pins all lie outside the range.
- Its `least_count` is exact. With the same start, IDs, pins and limit, every range of that count or more succeeds, and no shorter one does. That range is a valid one, and if there's no count, no range from that start succeeds.
- `fit_rootless` fits the user map over the scan's owners, and the group map over its groups. Failures 2 to 6 come in the order that's given above, and a `MapError` names the right map.

### The scan
`fit_layers` scans once. `fit_rootless` scans once if all the pins are good, and otherwise not at all. Each fails with an `IoError` exactly when its scan fails, and the error is the scan's own. Neither panics, provided that memory doesn't run out and that the system reports valid IDs.

A scan that succeeds has looked up each layer's own folder, and walked it with Stet's standard library. It has looked up everything that the walk reported, and never told the walk to skip a folder or to stop. Neither the walk nor a lookup reported a failure, and no lookup found its file gone. The scan returns exactly the owners and the groups that those lookups gave, and never takes one for the other.

Any scan, even one that fails, opens only the layers by their paths. It reaches all else from an open folder, by calls that follow no link. The compiler also checks that the library only reads files, though the system may update a folder's access time when it's listed.

The proofs trust the standard library's claims, and that the system's calls do what they say. They don't cover a layer that changes during a scan.

## What's only tested
- **A scan of readable layers ends, succeeds and reaches every file.** It's compared with an independent walk of drawn trees, on a simulated disk and on a real one with every kind of file. Mounted disks are only simulated. Other tests have very deep trees and very wide folders.
- **The walk reports what it can't read, and the error names the path.** On the simulated disk, access is denied, and each call of a scan is made to fail in turn.
- **A layer's path leads to the folder that you named,** including through links and with private-use characters.
- **A scan's time goes by the number of files,** and hardly by how far down they are.
- **Repeating a scan doesn't keep growing the process, however it ends.** The spare 96 KiB comes from measuring Stet's runtime, so run these tests again with a new version of Stet.
- **Where several maps tie, `PinsInTheWay` is about the one with the highest of equal gaps merged.**
- **The Rust binding, giving way, cancellation, the wording of errors and the demo work as described.** The demo's output is compared with the kernel's format, but no test gives it to a kernel.

`stet prove` checks the proofs, and `stet test --scripts` runs the tests. The Rust tests that give files to other owners or make devices run only as root. They include those on drawn trees and on memory.
