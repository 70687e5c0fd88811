# Notes

## Open questions about the spec
- **Should a scan try to notice a layer that changes under it?** Rule 6 relies on the layers staying unchanged. The map lacks IDs, with no error, if a folder is renamed between its listing and its visit, or if a file moves from a folder that's still to come into one that's done. Comparing each folder's time before and after its visit would catch only the first. Catching both takes a second walk, which doubles the time and also refuses harmless changes. So it isn't done, and the caller has to keep the layers still.
- **Do the layers have the image's own IDs on disk?** The scan takes each owner as the disk reports it. A layer that was unpacked without root has host IDs instead, or just the operator's with the real ones in extended attributes, and the map then covers the wrong IDs with no error. And an operator without root can't scan a layer that has another owner's private folder. Reading the owners from the layers' archives would avoid both, but SPEC.md asks for folders.
- **One map, or one for users and one for groups?** The kernel has a `uid_map` and a `gid_map`, but SPEC.md speaks of one host range and one map. So owners and groups are pooled, and the same map serves as both. Two maps could waste fewer IDs.
- **Should ID 0 always be mapped?** Most containers need a root, but SPEC.md asks for the least waste. So 0 is treated like any other ID, and layers in which root owns nothing get a map without it.
- **Should the map's length as text be limited too?** Linux also wants a map's text to be shorter than a page, usually 4,096 bytes, and 340 entries for the IDs 1000, 1100, 1200 and so on take 5,010. SPEC.md limits only the entries, so a caller who meets that has to pass a lower limit. 124 entries always fit.

## Rules that must always hold
1. Every owner and group in my layers falls inside exactly one extent.
2. The extents are sorted, never overlap, and are no more numerous than my limit.
3. No map within my limit wastes fewer IDs, and the waste that I'm told is the real waste.
4. The map uses only host IDs from my range, and never gives one host ID to two container IDs.
5. I'm refused for lack of room only if no map would fit, and then I'm told exactly how many IDs are needed.
6. If part of a layer can't be read, the call fails. I never get a map that silently leaves it out.
7. A scan changes nothing, and never follows a link out of a layer.

## Other rules
- The extents take consecutive host IDs from the start of the range, in the order of their container IDs.
- Of equally wide gaps, the highest are merged first.
- Everything in a layer counts: its own folder, subfolders, links, pipes, devices, whiteouts, mounted disks, and files that a later layer hides. IDs inside ACLs or other extended attributes don't.
- A layer's own path may be a link, and has to be UTF-8. The names inside it may be any bytes.
- In an error's path, a byte that isn't UTF-8 appears as the character U+10FE00 plus that byte. If a name really has a character from U+10FE80 to U+10FEFF, each of its bytes appears that way too.
- No layers, or no IDs, give an empty map. The demo asks for at least one layer.
- Layers have to stay unchanged during a scan. A listed file that has gone fails the call, but a file or folder that's moved, added or given away meanwhile can go unnoticed.
- The demo prints the map on standard output and the waste on standard error. It exits with 2 for arguments that it can't parse, and with 1 for any other failure.
