# Notes

## Open questions about the spec
None.

## Rules that must always hold
Rules 1 to 5, 8, 9 and 11 hold for each map by itself. A pooled map's IDs are the owners and groups in my layers, and it has no pins. A user map's are the owners, and a group map's the groups, each with its extra IDs.

1. Every one of a map's IDs falls inside exactly one entry.
2. The entries are sorted by container ID, never overlap, and are no more numerous than my limit, pins included.
3. No map with my pins, within my limit, wastes fewer IDs, and the waste that I'm told is the real waste.
4. The map uses only host IDs from my range or my pins, and never gives one host ID to two container IDs.
5. My limit or range is called too small only if no map with my pins would fit, and then I'm told exactly what's needed.
6. If part of a layer can't be read, the call fails. I never get a map that silently leaves it out.
7. A scan changes nothing, and never follows a link out of a layer.
8. Each pin is in its map exactly as I gave it, and no other entry shares a container ID or a host ID with it.
9. If I give a map's entries back as its pins, and change nothing else, I get the same entries again.
10. However a scan ends, repeating it doesn't keep growing my process.
11. If pins are in the way and I'm told a count, a range of that count succeeds, and no shorter one from the same start does.

## Other rules
- `fit_layers` and `fit_ids` pool owners and groups. `fit_rootless` scans once and gives a map for each. One limit applies to each separately, and the two may use the same host IDs.
- Pins may come in any order. Each is an entry of its own, even if no file has its IDs, and is never joined to a neighbor.
- The IDs in use that no pin covers get fitted extents, which never reach across or into a pin.
- A pin's host IDs may lie inside its map's range, wholly or partly. The IDs available are those of the range that no pin has, and the IDs needed are those of the fitted extents.
- The fitted extents take consecutive host IDs, in the order of their container IDs, from the lowest ID of the range that no pin has. One that would run into a pin moves up, whole, to the first place where it doesn't, and the rest follow it. The host IDs that it passes over stay unmapped, and aren't waste.
- Extents are never split, reordered or merged across other gaps to make them fit. If they run out of range though enough IDs are available, pins are in the way.
- Of equally wide gaps, the highest are merged first, whichever pins lie between them.
- The waste is the IDs in fitted extents that aren't in use. Extra IDs are in use, and a pin's IDs are never waste.
- ID 0 is mapped only if it's found, extra, pinned or in a merged gap.
- The limit counts entries, and not the length of the map's text.
- A pin is bad if it's empty, reaches 4294967295 in the container or on the host, or shares a container ID or a host ID with another pin of its map. The error gives one bad pin, by its three numbers, and what's wrong with it.
- Failures come in this order: bad input, before any scan, with a user pin before a group pin; a layer that can't be read; the user map's limit, its range, and then pins in its way; the same three for the group map.
- The least limit that would do takes no account of the range, which may then turn out to be too small.
- Everything in a layer counts: its own folder, subfolders, links, pipes, devices, whiteouts, mounted disks, and files that a later layer hides. IDs inside ACLs or other extended attributes don't.
- A layer's own path may be a link, and has to be UTF-8. The names inside it may be any bytes.
- In an error's path, a byte that isn't UTF-8 appears as the character U+10FE00 plus that byte. If a name really has a character from U+10FE80 to U+10FEFF, each of its bytes appears that way too.
- With no IDs in use, a map has only its pins, and may be empty. The library takes an empty list of layers, but the demo's scans ask for at least one.
- The caller keeps the layers still, readable and with the image's own IDs, and there's no second walk to check. A listed file that has gone fails the call, but a file or folder that's moved, added or given away meanwhile can go unnoticed.
- The demo prints the map on standard output and the waste on standard error. It exits with 2 for arguments that it can't parse, and with 1 for any other failure.
