# Reviews

## 2027-01-07, at 32aa99e
**No bug found.** Commands below are the demo's.

### What I tried
- 36,000 random requests with many ties, and with pins inside, across and outside the range, at both ends of the IDs. Every map, failure and number matched a search of all covers, and each map came back the same from its shuffled entries.
- Both maps of 200 images on a real disk, carried through six versions each, and README's shell example of carrying over.
- Layers with odd names, extreme times, sizes and owners, links that loop or lead out, and folders that can't be listed or searched. The same layer twice, one inside another, 30,000 layers, and a tree 50,000 deep (4 s). Layer paths that are empty, very long, a pipe, an open descriptor, or a link followed by `..`.
- From Rust: 32 threads scanning at once, 2,000 scans on one thread, a scan that changes threads at each poll, and 200 dropped scans, which left nothing open. Four million IDs, given back as up to four million pins, took about 1 s.

No map was given to a kernel, and no disk was mounted in a layer.

### For the owner to decide
README.md or NOTES.md names each of these gaps. I saw each one, and it could hurt a user.

1. **A folder that's renamed during a scan is left out, with no error.** A layer has 100,000 files in `a/`, and `z/f` is owned by 33. I renamed `z` to `y` once `fit_layers` had started. It returned a map of just ID 0, though the file was in the layer all along. Rule 6 promises that nothing is silently left out, and holds only while the layers are still. Should such a scan fail, as it does when a listed file has gone?
2. **`PinsInTheWay` refuses requests that have a map within the limit and the range** (NOTES.md's second question).
   - `ids 100000:65536,pin=65534:101000:1 340 $(seq 0 64999)` fails, and no higher limit helps. Two extents, one on each side of the pin's host ID, would fit and waste nothing.
   - A tie can cause it too, with nothing to split or reorder. `ids 100000:5,pin=9:100003:1 3 0 2 4` fails, with 4 IDs needed and 4 available. But (0, 100000, 3), (4, 100004, 1) and the pin fit, whole and in order, and waste the same 1 ID. Only the rule that the highest of equal gaps is merged stands in the way.
   - The error doesn't say how long a range would do.
3. **Raising the limit only as far as `LimitTooSmall` says can use up the range for good.** README.md suggests that for carrying a map over. Take the range 100000:65536, the old map (0, 1000, 1), (1, 100000, 1), (8, 100001, 1), (33, 100002, 1), and the new IDs 101 and 65534. Limit 4 fails and asks for 5. Limit 5 adds (101, 100003, 65434) and wastes 65,432 IDs, where limit 6 wastes none. That entry is a pin from then on, so later versions have 99 IDs left. Should README.md advise more room?
4. **A map within 340 entries can be too long for the kernel.** `ids 100000:65536 340 $(seq 1000 2 1678)` prints 4,760 bytes, and README.md says that the kernel usually takes under 4,096. Its Rust examples all pass 340. Its cure, a lower limit, can't shorten the entries that are carried over, since pins never merge.
