# Reviews

## 2027-01-07, at 32aa99e
**No bug found.** Commands below are the demo's.

### What I tried
- 36,000 random requests with many ties, and with pins inside, across and outside the range, at both ends of the IDs. Every map, failure and number matched a search of all covers, and each map came back the same from its shuffled entries.
- Both maps of 200 images on a real disk, carried through six versions each, and README's shell example of carrying over.
- Layers with odd names, extreme times, sizes and owners, links that loop or lead out, and folders that can't be listed or searched. The same layer twice, one inside another, 30,000 layers, and a tree 50,000 deep (4 s). Layer paths that are empty, very long, a pipe, an open descriptor, or a link followed by `..`.
- From Rust: 32 threads scanning at once, 2,000 scans on one thread, a scan that changes threads at each poll, and 200 dropped scans, which left nothing open. Four million IDs, given back as up to four million pins, took about 1 s.

No map was given to a kernel, and no disk was mounted in a layer.

### For the owner to decide
README.md or NOTES.md names each of these gaps. I saw each one, and it could hurt a user.

1. **A folder that's renamed during a scan is left out, with no error.** A layer has 100,000 files in `a/`, and `z/f` is owned by 33. I renamed `z` to `y` once `fit_layers` had started. It returned a map of just ID 0, though the file was in the layer all along. Rule 6 promises that nothing is silently left out, and holds only while the layers are still. Should such a scan fail, as it does when a listed file has gone?
2. **`PinsInTheWay` refuses requests that have a map within the limit and the range** (NOTES.md's second question).
   - `ids 100000:65536,pin=65534:101000:1 340 $(seq 0 64999)` fails, and no higher limit helps. Two extents, one on each side of the pin's host ID, would fit and waste nothing.
   - A tie can cause it too, with nothing to split or reorder. `ids 100000:5,pin=9:100003:1 3 0 2 4` fails, with 4 IDs needed and 4 available. But (0, 100000, 3), (4, 100004, 1) and the pin fit, whole and in order, and waste the same 1 ID. Only the rule that the highest of equal gaps is merged stands in the way.
   - The error doesn't say how long a range would do.
3. **Raising the limit only as far as `LimitTooSmall` says can use up the range for good.** README.md suggests that for carrying a map over. Take the range 100000:65536, the old map (0, 1000, 1), (1, 100000, 1), (8, 100001, 1), (33, 100002, 1), and the new IDs 101 and 65534. Limit 4 fails and asks for 5. Limit 5 adds (101, 100003, 65434) and wastes 65,432 IDs, where limit 6 wastes none. That entry is a pin from then on, so later versions have 99 IDs left. Should README.md advise more room?
4. **A map within 340 entries can be too long for the kernel.** `ids 100000:65536 340 $(seq 1000 2 1678)` prints 4,760 bytes, and README.md says that the kernel usually takes under 4,096. Its Rust examples all pass 340. Its cure, a lower limit, can't shorten the entries that are carried over, since pins never merge.

## 2027-01-07, at 4324a39
**One bug found,** which only a caller who sets a memory limit can meet. On layers that kept still, I saw no wrong map.

### Bugs
1. **A scan that's stopped at its memory limit never gives its memory back.**
   - **Input:** a layer with 200,000 empty files in one folder, made by `mkdir big; (cd big; seq 200000 | xargs touch)`. From Rust, with the released crate and `host` as 100000:65536, call this 100 times:
     ```rust
     let limits = stet::Limits::new().memory(4 << 20);
     stet::block_on(limits.over(fit_layers(&["big".into()], &host, 340)))
     ```
   - **Right answer:** each call fails with `TooLarge`, and the process stays about the same size. The crate's own documentation offers that limit as the way to bound a call's memory, so a long-running tool would set it to guard against huge images.
   - **What it did:** each call failed with `TooLarge`, but kept about 14 MB, which is over three times its limit. The process's resident memory was 148 MB after 10 calls and 1.4 GB after 100. Neither ending the thread nor a later good scan gave it back. With no limit, 100 scans of the same layer all succeed in 25 MB.
   - `fit_rootless` does the same. `fit_ids` stopped at a limit doesn't, and nor does a scan that's dropped, or that fails for a missing layer or a small range.

### What I tried
The last review covered the fitting and odd layers, so I looked at the system under the scan and at the process around it. All of it was with the released crate.
- Each system call of a small real scan, made to fail in turn with each of 18 errors (936 runs). Also listings that fail part of the way, and a kernel that lacks or forbids `openat2`. Each run gave the whole map or an error, except where "no such file" made a folder look removed, which is the known gap about layers that change.
- Branching trees, some over 1,000 deep, with limits of 5 to 1,024 open files. Each scan found every ID or failed with "too many files are open".
- 3,257 spellings of a layer's path, with `.`, `..`, doubled slashes and links, against an independent walk. Also /dev, which has other file systems mounted in it. All matched.
- A layer that's swapped or removed during its scan, and a folder or file that's replaced by another kind. A folder that's replaced by a link isn't followed. A file that's replaced by a folder isn't entered, which is that same gap.
- In the caller: 320,000 good and failing calls, 8,000 short-lived threads, small stacks, 500 forks during scans, a signal every 0.1 ms, and a scan that's left unpolled for 70 s. None gave a wrong map or leaked.
- A million IDs or pins, in patterns that are hard on hashing and sorting, took under 0.5 s. A million files in one folder took 2.6 s, and held the thread for at most 0.5 s at a time. A thousand branches, each 66 deep, took seven times as long 510 folders down as at the top (4.5 s).

No map was given to a kernel, and nothing was scanned inside a user namespace.

### For the owner to decide
NOTES.md names both of these gaps.

1. **An ID that's only in an ACL is left out, with no warning.** A layer has the folder `journal`, owned by 0:0, with an ACL that lets group 4 read it, as systemd's journal often has. The group map for the range 200000:65536 is just (0, 200000, 1), so group 4 doesn't exist in the container. An extra ID cures it, but README.md doesn't mention ACLs. Should it, or should the scan read them?
2. **Following the errors can lead an operator to ask for a huge range that isn't needed.** This goes with the last review's third point. In the demo, `ids 100000:100,pin=0:1000:1,pin=1:100000:1 2 101 65534` says that 3 entries are needed. At limit 3 it says that 65,434 host IDs are needed, and 99 available. At limit 4 it succeeds with 2. Should the error, or README.md's line on `HostRangeTooSmall`, say that a higher limit may do instead?

The last review's first point, and most of its fourth, were already answered by the ticket in bc386b5: the caller keeps the layers still, and README.md's warning about the text's length is enough.
